import ./discharge { Conditions }
import ./helpers { alike, circuit_of, is_near, tray_of }

fn uneven(conditions: Conditions) -> Outcome {
  tray = tray_of([("A", 2000, 20, 3600), ("B", 3000, 80, 3600), ("C", 6000, 10, 3600)])
  Outcome.of(Run.of(circuit_of(tray, "(C[BA])"), conditions))
}

// The pair lasts 0.9 h, as discharge.tests works out. That takes 4.5 Ah of C, 2.5 of B and 2 of A.
test "each cell's load and stranded charge are as worked out by hand" {
  outcome = uneven(Conditions { load: 5.0, curve: :straight })
  expect outcome.duties.map(
    duty => "{duty.serial} {duty.position} {duty.mean_amps.to_fixed(2)} {duty.peak_amps.to_fixed(2)} {duty.stranded.to_fixed(2)}"
  ) == ["C S1 5.00 5.00 1.50", "B S2-P1 2.78 3.00 0.50", "A S2-P2 2.22 4.00 0.00"]
  expect is_near(outcome.delivered, 4.5, 0.001)
    and is_near(outcome.stranded_share(), 2.0 / 11.0, 0.001)
  expect outcome.first_to_limit().map(duty => duty.serial) == ["A"]
  expect outcome.hardest_worked().serial == "A" and outcome.hardest_worked().peak_rate() == 2.0
  expect outcome.sagging() is none
}

test "charge below the limit isn't counted as stranded" {
  tray = tray_of([("A", 2000, 20, 3600), ("B", 3000, 20, 3600)])
  outcome = Outcome.of(Run.of(circuit_of(tray, "(AB)"), Conditions { load: 1.0, limit: 20 }))
  expect is_near(outcome.stranded, 0.8, 1e-9) and is_near(outcome.usable, 4.0, 1e-9)
  expect outcome.duties.all(duty => is_near(duty.mean_amps, 1.0, 1e-9))
}

test "cells that are alike reach the limit together, and strand nothing" {
  outcome =
    Outcome.of(Run.of(circuit_of(alike("ABCDEF"), "([ABC][DEF])"), Conditions { load: 10.0 }))
  expect outcome.first_to_limit().size == 6 and outcome.stranded < 1e-6
}

test "a load that the cells couldn't really carry is pointed out" {
  expect uneven(Conditions { load: 100.0 }).sagging() is not none
}

// An empty cell rests at 3 V, so A is down to 2.4 V at 20 A, and B at 15 A.
test "the warning begins at two thirds of the nominal voltage, and names the lowest cell" {
  (load, named) = each((14.9, ""), (15.1, "B"), (25.0, "B"))
  circuit = circuit_of(tray_of([("A", 3000, 30, 3600), ("B", 3000, 40, 3600)]), "(AB)")
  outcome = Outcome.of(Run.of(circuit, Conditions { load, curve: :straight }))
  expect (outcome.sagging()?.serial else "") == named
}
