import ./samples { at, farm, model }

test "the table has each turbine's place and losses, and their totals" {
  expect turbine_table(farm(), model("270,8,100"), [at(1500, 500), at(1000, 500)]) == """
    Turbine    East m  North m  Gross MWh  Wake loss MWh  Loss %  Net MWh
    E1       1500.000  500.000     8760.0         2190.0   25.00   6570.0
    N1       1000.000  500.000     8760.0            0.0    0.00   8760.0
    Total                         17520.0         2190.0   12.50  15330.0

    """
}

test "a printed coordinate reads back exactly" (x: Coordinate) {
  expect Meters.read(meters(x))?.units == x
}

test "there's no minus zero, and no percentage of nothing" {
  expect fixed(-1e-12, 1) == "0.0"
  expect energy_cells(0.0, 0.0) == ["0.0", "0.0", "-", "0.0"]
}

test "existing turbines that break today's rules are pointed out" {
  site = Site { ..farm(), existing: [at(1500, 500), at(500, 700), at(1500, 800)] }
  expect notes(site, model("270,8,100")) == """
    Energy is per year. Each wind direction was spread over 0 degrees.
    E2 is too near a house, but it exists, so it stays.
    E3 is too near E1, but it exists, so it stays.

    """
}
