import ./job { Fabric }
import ./pattern

test "going back to an earlier step frees the cloth that later ones took" {
  text = "units mm\nallowance 0\npiece Square\ngrain 0,0 1,0\nline 0,0 10,0 10,10 0,10"
  job = Job(pattern.parse(text), Fabric { rows: 20, has_nap: false })
  var layout = Layout(job)
  for _ in 0..3 { expect layout.lay(job, Choice { shape: 0 }, end: 20) }
  three = copy layout.steps
  expect three.map(step => (step.at.x, step.at.y)) == [(0, 0), (0, 10), (10, 0)]

  layout.restore(job, three[..1])
  expect layout.lay(job, Choice { shape: 0, from_bottom: true }, end: 10)
  expect not layout.lay(job, Choice { shape: 0 }, end: 19)

  layout.restore(job, three)
  expect layout.lay(job, Choice { shape: 0 }, end: 20)
  expect layout.steps[3].at == Pixel { x: 10, y: 10 }
}
