test "a small study loses about a fifth of its rays, and finds a sharp lens" {
  var rng = random.new(1)
  lens = optics.describe(imperfect_lens(edit rng))
  tracer = specialiser.specialise(optics.tracer(), [lens, [optics.d_line], none]).program
  Score { blur, lost, .. } = score([tracer], spread_rays(edit rng, 2000), :together)
  expect 360 < lost < 440 and blur < 0.05
}

test "it finds the same whether the rays are traced together or one by one" {
  plan = Plan { lenses: 3, quick_rays: 50, finalists: 2, full_rays: 100 }
  expect study(plan, 1, :together).size == 2
  expect study(plan, 1, :together) == study(plan, 1, :one_by_one)
}
