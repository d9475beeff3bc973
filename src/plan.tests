import ./job { Fabric }
import ./pattern

// Two wedges whose silhouettes are ###, ##. and #.., on a cloth that's 4 pixels wide.
fn wedges(has_nap: Bool) -> Job {
  text = "units mm\nallowance 0\npiece Wedge\ncut 2\ngrain 0,0 1,0\nline 0,0 3,0 0,3"
  Job(pattern.parse(text), Fabric { rows: 4, has_nap })
}

fn upright(x: Int, y: Int) -> Placement {
  Placement { shape: 0, is_turned: false, at: Pixel { x, y } }
}

fn turned(x: Int, y: Int) -> Placement { Placement { ..upright(x, y), is_turned: true } }

expect Plan(wedges(false), [upright(0, 0), turned(0, 1)]).columns == 3
expect Plan(wedges(false), [turned(1, 0), upright(0, 0)]).columns == 4
expect Plan(wedges(true), [upright(0, 0), upright(2, 1)]).columns == 5

expect Plan(wedges(false), [upright(0, 0), turned(0, 0)]) fails :overlap
expect Plan(wedges(false), [upright(0, 0), upright(2, 0)]) fails :overlap
expect Plan(wedges(true), [upright(0, 0), turned(0, 1)]) fails :against_nap
expect Plan(wedges(false), [upright(5, 0), upright(-1, 0)]) fails :off_cloth
expect Plan(wedges(false), [upright(5, 0), upright(0, each(-1, 2))]) fails :off_cloth
expect Plan(wedges(false), [upright(0, 0)]) fails :wrong_pieces
expect Plan(wedges(false), [upright(0, 0), upright(3, 0), upright(6, 0)]) fails :wrong_pieces

expect Plan(wedges(false), [
  upright(0, 0),
  upright(3, 0),
  Placement { ..upright(6, 0), shape: 1 },
]) fails :wrong_pieces
