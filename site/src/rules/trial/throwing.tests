import ../playing { holding, loads, run_to, throw_to }

test "each throw kicks him the other way, and a heavier thing kicks harder" {
  kicks = [(0, Side.near), (1, Side.near), (1, Side.far), (0, Side.far)].map(((index, side)) => {
    var trial = holding([:anvil, :flask])
    throw_to(edit trial, index, side)
    trial.unicycle.speed
  })

  expect kicks[0] > kicks[1] > 0.0 > kicks[2] > kicks[3]
}

test "a kick can't tip him over a peg that he's already leaning on" {
  var trial = holding([:anvil])
  trial.throw(0, Vector(1280.0, 300.0))
  run_to(edit trial, 1.0)
  expect trial.outcome is none
}

test "ice that's down to 45 kg kicks him, dents the rope and sits in the loads as a safe does" {
  var icy = holding([:ice, :flask]), plain = holding([:safe, :flask])
  icy.pieces[0].kilograms_melted = 15
  icy.rig = plain.rig
  expect icy.rope() == plain.rope() and loads(icy) == loads(plain)
  throw_to(edit icy, 0, :near)
  throw_to(edit plain, 0, :near)
  expect icy.unicycle == plain.unicycle and icy.unicycle.speed > 0.0
}
