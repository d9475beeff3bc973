import sim
import ./samples { any_job }

// Tests run `work_through` one task at a time, so this one plays the cores itself. With so few
// trials, the temperature falls fast, and the guess at a tolerance is often wrong too.
test "the steps are the same whichever cores finish first" (size: u8) {
  job = any_job(pieces: 1 + Int(size) % 6)
  kit = Kit.of(job) else panic("the job is small")
  (trials, cores) = (sim.one_of([1000, 5000, 20_000]), sim.one_of([2, 4, 16]))
  var agenda = Agenda(kit, trials), running = List<Task>()
  loop {
    while running.size < cores and agenda.next(kit) is some(task) { running.push(task) }
    if running.is_empty() { break }
    agenda.finish(kit, running.swap_remove(Sim.below(running.size)).run(kit, trials))
  }

  expect agenda.is_done()
  expect agenda.best == search(kit, trials, cores: 1)

  // A slip in the count of trials seldom changes the best layout, so look at the rest too.
  var alone = Agenda(kit, trials)
  while alone.next(kit) is some(task) { alone.finish(kit, task.run(kit, trials)) }
  expect (agenda.counted, agenda.spent) == (alone.counted, alone.spent)
  expect agenda.current.trail.steps == alone.current.trail.steps
}

test "tasks can start and finish in any order" (size: u8) {
  job = any_job(pieces: 1 + Int(size) % 6)
  kit = Kit.of(job) else panic("the job is small")
  picks = List<Size>.filled_by(200, _ => Sim.below(8))
  expect Agenda(kit, 5000).work_in_order(kit, 5000, picks) == search(kit, 5000, cores: 4)
}
