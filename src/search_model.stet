// What the whole search has to come to, by the rules in annealing.stet. None of this is compiled.
// Both searches are proved to give `outcome`, and so to give the same plan.
import random
import ./annealing { Roll, goal_lead, least_charge }
import ./bitmap { Bitmap }
import ./job { Job }
import ./layout { Choice, Step }
import ./slide_model { Lying, Table }
import ./spot_model { Hunt }

// The pieces that have been laid, in order, and the choice behind each.
pub spec data Order { choices: List<Choice> = [], table: Table = Table {} }

pub spec fn Order.size(self) -> Int { @choices.size }

pub spec fn Order.adding(self, choice: Choice, piece: Lying) -> Order {
  Order { choices: @choices + [choice], table: @table.adding(piece) }
}

pub spec fn Order.first(self, count: Int) -> Order {
  if count < 0 or count > @size() or count > @table.pieces.size { return self }
  Order { choices: @choices[..count], table: @table.first(count) }
}

const no_picture = Bitmap(0, 0)

pub spec fn picture_of(job: Job, choice: Choice) -> Bitmap {
  if job.shapes.get(choice.shape) is some(shape) {
    shape.pose(choice.is_turned).silhouette
  } else {
    no_picture
  }
}

// A half on the fold can't move across the cloth.
pub spec fn room_of(job: Job, choice: Choice) -> Int {
  if job.shapes.get(choice.shape) is some(shape) and shape.pose(choice.is_turned).is_on_fold {
    return 0
  }

  job.fabric.rows - picture_of(job, choice).rows
}

pub spec fn lying(job: Job, step: Step) -> Lying {
  Lying { picture: picture_of(job, step.choice), x: step.at.x, y: step.at.y }
}

pub spec fn order_of(job: Job, steps: [Step]) -> Order {
  opaque

  claim result.choices.size == steps.size and result.table.pieces.size == steps.size
  claim every i, step in steps {
    result.choices[i] == step.choice and result.table.pieces[i] == lying(job, step)
  }

  Order {
    choices: steps.map(step => step.choice),
    table: Table { pieces: steps.map(step => lying(job, step)) },
  }
}

pub spec fn overhang_of(piece: Lying, goal: Int) -> Int {
  max(piece.x + piece.picture.columns - goal, 0) * piece.picture.rows
}

pub spec fn overhang(table: Table, goal: Int) -> Int {
  table.pieces.sum(piece => overhang_of(piece, goal))
}

// A pose's hunt starts where it was last laid.
pub spec fn Order.first_column(self, choice: Choice) -> Int {
  twin = @choices.find_last_where(
    each => each.shape == choice.shape and each.is_turned == choice.is_turned
  ) else return 0
  if @table.pieces.get(twin) is some(piece) { piece.x } else { 0 }
}

// The hunt for a spot in which the next piece ends by column `end`.
pub spec fn Order.hunt(self, job: Job, choice: Choice, end: Int) -> Hunt {
  piece = picture_of(job, choice)
  Hunt {
    table: @table,
    piece,
    room: room_of(job, choice),
    from_bottom: choice.from_bottom,
    first: @first_column(choice),
    last: end - piece.columns,
  }
}

// Where a piece has to end, if no more than `spare` of its box is to hang over the goal.
pub spec fn end_for(piece: Bitmap, goal: Int, spare: Int) -> Int {
  if piece.rows == 0 { goal } else { goal + spare / piece.rows }
}

// An attempt was kept if it laid all of its choices.
pub spec data Tried { order: Order, trials: Int }

pub spec fn Tried.after(self, trials: Int) -> Tried {
  Tried { order: @order, trials: trials + @trials }
}

// Lays the choices that are left, until one finds no spot.
pub spec fn Order.lay_rest(self, job: Job, choices: [Choice], goal: Int, spare: Int) -> Tried {
  opaque

  decreases max(choices.size - @size(), 0)

  choice = choices.get(@size()) else return Tried { order: self, trials: 0 }
  found = @hunt(job, choice, end_for(picture_of(job, choice), goal, spare)).outcome()
  piece = found.piece else return Tried { order: self, trials: found.trials }
  @adding(choice, piece)
    .lay_rest(job, choices, goal, spare - overhang_of(piece, goal))
    .after(found.trials)
}

pub spec fn same_start(a: [Choice], b: [Choice]) -> Int {
  opaque

  claim 0 <= result <= min(a.size, b.size) and every i in 0..result { a[i] == b[i] }
  claim result == min(a.size, b.size) or a[result] != b[result]

  size = min(a.size, b.size)
  range_list(0, size).find_where(i => a[i] != b[i]) else size
}

// An attempt keeps the pieces whose choices haven't changed, and they cost it no trials.
pub spec fn Order.attempt(self, job: Job, choices: [Choice], goal: Int, allowed: Int) -> Tried {
  start = @first(same_start(@choices, choices))
  start.lay_rest(job, choices, goal, allowed - overhang(start.table, goal))
}

// The search after `count` attempts.
pub spec data State { count: Int, spent: Int, current: Order, best: Order }

// The first layout can be of any length.
pub spec fn first_state(job: Job) -> State {
  tried = Order {}.lay_rest(job, first_choices(job) else [], Int.max_value(), 0)
  State { count: 0, spent: tried.trials, current: tried.order, best: tried.order }
}

pub spec fn dice_at(count: Int, pieces: Size, has_nap: Bool) -> random.Rng? {
  decreases max(count, 0)

  if count <= 0 { return first_dice() }
  roll = try next_roll(try dice_at(count - 1, pieces, has_nap), pieces, has_nap)
  roll.dice_after
}

pub spec fn roll_at(count: Int, pieces: Size, has_nap: Bool) -> Roll? {
  next_roll(try dice_at(count, pieces, has_nap), pieces, has_nap)
}

// The attempt that a roll makes of this order, when the best is `shortest` long.
pub spec fn Order.rolled(self, job: Job, roll: Roll, shortest: Int, tolerance: Int) -> Tried? {
  if @size() > max_size { return none }
  goal = shortest - goal_lead
  @attempt(job, try varied(roll, @choices), goal, overhang(@table, goal) + tolerance)
}

pub spec fn State.counting(self, job: Job, tried: Tried) -> State {
  (count, spent) = (@count + 1, @spent + max(tried.trials, least_charge(job)))
  if tried.order.size() < @current.size() { return State { ..self, count, spent } }
  is_shorter = tried.order.table.length() < @best.table.length()
  State { count, spent, current: tried.order, best: if is_shorter { tried.order } else { @best } }
}

pub spec fn State.is_done(self, job: Job, trials: Size) -> Bool {
  @spent >= trials or @best.table.length() <= (longest_piece(job) else 0)
}

// It's none if one of the rules panics, as it then does in the search.
pub spec fn State.outcome(self, job: Job, trials: Size) -> Order? {
  opaque

  decreases max(trials - @spent, 0)

  if @is_done(job, trials) { return @best }
  if @spent < Int.min_value() or @current.size() > max_size { return none }
  roll = try roll_at(@count, @current.size(), job.fabric.has_nap)
  tolerance = try tolerance_of(roll, @spent, trials, job.fabric.rows)
  tried = try @current.rolled(job, roll, @best.table.length(), tolerance)
  @counting(job, tried).outcome(job, trials)
}

pub spec fn outcome(job: Job, trials: Size) -> Order? { first_state(job).outcome(job, trials) }

// No list in the program is longer than this.
const max_size = 1 << 48

// The rules in annealing.stet. To a proof, each of these is none if its rule doesn't return.

pub fn first_choices(job: Job) -> List<Choice>? { annealing.largest_first(job) }

pub fn longest_piece(job: Job) -> Int? { annealing.longest_piece(job) }

fn first_dice() -> random.Rng? { annealing.dice() }

fn next_roll(dice: random.Rng, pieces: Size, has_nap: Bool) -> Roll? {
  if pieces == 0 { none } else { Roll(dice, pieces, has_nap) }
}

pub fn tolerance_of(roll: Roll, spent: Int, trials: Size, rows: Size) -> Int? {
  roll.tolerance(spent, trials, rows)
}

fn varied(roll: Roll, choices: [Choice]) -> List<Choice>? { roll.vary(choices) }

pub proof fn order_of_start(job: Job, steps: [Step], count: Int) {
  require 0 <= count <= steps.size
  claim order_of(job, steps[..count]) == order_of(job, steps).first(count)
}

pub proof fn order_of_more(job: Job, steps: [Step], step: Step) {
  claim order_of(job, steps + [step]) == order_of(job, steps).adding(step.choice, lying(job, step))
}

pub proof fn start_is_apart(job: Job, steps: [Step], count: Int) {
  require 0 <= count <= steps.size, count == 0 or order_of(job, steps).table.are_apart()
  claim order_of(job, steps[..count]).table.are_apart()
}
