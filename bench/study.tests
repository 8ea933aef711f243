test "a small study loses about a fifth of its rays, and finds a sharp lens" {
  var rng = random.new(1)
  lens = optics.describe(imperfect_lens(edit rng))
  tracer = specialiser.specialise(optics.tracer(), [lens, [optics.d_line], none]).program
  Score { blur, lost, .. } = score([tracer], spread_rays(edit rng, 2000))
  expect 360 < lost < 440 and blur < 0.05
  expect study(Plan { lenses: 3, quick_rays: 50, finalists: 2, full_rays: 100 }, 1).size == 2
}
