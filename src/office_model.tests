// A plain model of the review, written from NOTES.md and sharing no code with the service. It has
// two lawns of 10 rows, each with a wall to its south that shades a row for each meter of height,
// to the nearest meter. Time goes by in hours. A comment period lasts one, and an approval three.
// All of the sun is on one day, and a row that's in shade gets none of it.

pub type Lawn = Int where 0 <= it <= 1
pub type Owner = olga | pat
pub type Rows = Int where 0 <= it <= 6

// A wall's height, in quarters of a meter. At 0 there's no wall.
pub type Quarters = Int where 0 <= it <= 24
pub type Walls = [Quarters; 2]  // by lawn

fn rows_behind(height: Quarters) -> Int { (height + 2) / 4 }

// The walls are the design's blocks, so a minor revision has the same ones.
fn is_minor(base: Walls, walls: Walls) -> Bool {
  [0, 1].all(
    lawn => (base[lawn] == 0) == (walls[lawn] == 0) and (base[lawn] - walls[lawn]).abs() <= 2
  )
}

// One owner's unbroken time with a lawn. Each has a number that the lawn hasn't had before.
pub data Tenure { owner: Owner, number: Int = 0 }

// A lawn is one plot or two. It covers the same ground either way.
pub type Layout = whole | halved

// The rows of a lawn that were dark already, and those that a design takes.
pub data Shade { dark: Int, taken: Int }

// In hundredths of a percent.
pub fn Shade.share(self) -> Int { (@taken * 10_000).ceil_div(10 - @dark) }

// The rows that are sunlit without the design, and with it.
pub fn Shade.before(self) -> Int { 10 - @dark }
pub fn Shade.after(self) -> Int { @before() - @taken }

// This many rows should get these minutes.
pub data Standard { minutes: Int, rows: Int }

// A design is measured beside the buildings and the live approvals, and beside the buildings alone.
pub data Loss { lawn: Lawn, tenure: Tenure, standard: Standard?, beside_all: Shade, alone: Shade }

fn Loss.share(self) -> Int { max(@beside_all.share(), @alone.share()) }
fn Loss.is_over(self, percent: Int) -> Bool { @share() > 100 * percent }

fn Loss.falls_below(self, rows: Int) -> Bool {
  [@beside_all, @alone].any(shade => shade.after() < rows and shade.after() < shade.before())
}

pub fn Loss.is_breach(self) -> Bool { @standard is some(standard) and @falls_below(standard.rows) }

fn Loss.is_significant(self) -> Bool { @is_over(20) or @is_breach() }

fn Loss.is_worse_breach_than(self, was: Loss) -> Bool {
  @is_breach()
    and (not was.is_breach()
      or was.standard != @standard
      or @beside_all.after() < was.beside_all.after()
      or @alone.after() < was.alone.after())
}

// `base` is the revision of the base design at the time.
pub data Period { about: Loss, revision: Int, base: Int, closes: Int, comments: Int = 0 }

// The percent is for each of `lawns`, and the rows are for the standard of each of `sunlit_lawns`.
pub data Limits {
  height: Int,
  lawns: List<Lawn>,
  percent: Int,
  sunlit_lawns: List<Lawn>,
  rows: Int,
  lapses: Int,
  layouts: [Layout; 2],  // at the grant
}

fn Limits.are_broken_by(self, loss: Loss, layout: Layout) -> Bool {
  ((@lawns + @sunlit_lawns).has(loss.lawn) and layout != @layouts[loss.lawn])
    or loss.is_over(if @lawns.has(loss.lawn) { @percent } else { 20 })
    or (loss.standard is some(standard)
      and loss.falls_below(if @sunlit_lawns.has(loss.lawn) { @rows } else { standard.rows }))
}

pub type Status =
  | in_review
  | returned
  | before_panel
  | over_limits
  | approved
  | built
  | refused
  | withdrawn

pub data Plan {
  walls: Walls,
  losses: List<Loss>,
  revision: Int = 1,
  base_walls: Walls,
  base: Int = 1,  // the revision of the base design
  status: Status = :in_review,
  periods: [Period?; 2] = [none, none],
  limits: Limits? = none,
  lapses: Int = 0,
}

pub data Office {
  hour: Int = 0,
  tenures: [Tenure; 2] = [Tenure { owner: :olga }, Tenure { owner: :pat }],
  standards: [Standard?; 2] = [none, none],
  layouts: [Layout; 2] = [:whole, :whole],
  plans: List<Plan> = [],
}

// The service's code for a request that it has to refuse.
pub data Refused { code: Text }

fn check(is_allowed: Bool, code: Str) {
  if not is_allowed { fail Refused { code } }
}

fn Plan.passes(self) -> Bool { not @losses.any(loss => loss.is_significant()) }

fn Plan.is_undecided(self) -> Bool {
  @status is :in_review | :returned | :before_panel | :over_limits
}

fn Plan.is_live(self, hour: Int) -> Bool { @status is :approved and hour < @lapses }

fn Plan.has_open_period(self, hour: Int) -> Bool {
  @periods.any(slot => slot is some(period) and hour < period.closes)
}

pub fn Plan.shown_status(self, hour: Int) -> Text {
  match @status {
    :in_review if @has_open_period(hour) => "commenting"
    :approved if not @is_live(hour) => "lapsed"
    else => @status.name
  }
}

// Takes up a new study, and opens the periods that it calls for.
fn Plan.restart(edit self, losses: List<Loss>, hour: Int) {
  earlier = replace(edit @losses, losses)
  @status = :in_review
  for loss in losses {
    is_news = match earlier.first_where(was => was.lawn == loss.lawn) {
      none => true
      some(was) => was.tenure != loss.tenure
        or (was.beside_all.taken == 0 and loss.beside_all.taken > 0)
        or loss.is_worse_breach_than(was)
    }

    was_asked = @periods[loss.lawn] is some(period)
      and (period.about.tenure, period.base) == (loss.tenure, @base)
      and loss.share() <= period.about.share()
    if is_news or not (@passes() or was_asked) { @open_period(loss, hour) }
  }
}

// Takes up the study of a minor revision, which opens a period only for an owner who's owed one.
fn Plan.carry_on(edit self, losses: List<Loss>, hour: Int) {
  earlier = replace(edit @losses, losses)
  @status = :in_review
  for loss in losses {
    was = earlier.first_where(it => it.lawn == loss.lawn)
    if was is some(last)
        and (last.beside_all.taken > 0 or loss.beside_all.taken == 0)
        and last.tenure == loss.tenure {
      if @passes() { continue }
      if @periods[loss.lawn] is some(period)
          and (period.about.tenure, period.base) == (loss.tenure, @base)
          and loss.share() <= period.about.share()
          and not (loss.is_worse_breach_than(last) and loss.is_worse_breach_than(period.about)) {
        continue
      }
    }

    @open_period(loss, hour)
  }
}

fn Plan.open_period(edit self, about: Loss, hour: Int) {
  @periods[about.lawn] = Period { about, revision: @revision, base: @base, closes: hour + 1 }
}

fn Plan.approve_within_limits(edit self, hour: Int, layouts: [Layout; 2], otherwise: Status) {
  @status = otherwise
  limits = @limits else return
  fits = @walls.all(height => height <= 4 * limits.height)
    and not @losses.any(loss => limits.are_broken_by(loss, layouts[loss.lawn]))
  if fits and hour < limits.lapses {
    @status = :approved
    @lapses = limits.lapses
  }
}

fn shade_beside(standing: [Plan], walls: Walls, lawn: Lawn) -> Shade {
  dark = standing.map(plan => rows_behind(plan.walls[lawn])).max() else 0
  Shade { dark, taken: max(rows_behind(walls[lawn]) - dark, 0) }
}

pub fn Office.losses(self, walls: Walls) -> List<Loss> {
  built = @plans.filter(plan => plan.status is :built)
  standing = built + @plans.filter(plan => plan.is_live(@hour))
  var losses = List<Loss>()
  for lawn in 0..2 {
    (beside_all, alone) = (shade_beside(standing, walls, lawn), shade_beside(built, walls, lawn))
    if beside_all.taken > 0 or alone.taken > 0 {
      losses.push(Loss {
        lawn,
        tenure: @tenures[lawn],
        standard: @standards[lawn],
        beside_all,
        alone,
      })
    }
  }

  losses
}

pub fn Office.submit(edit self, walls: Walls) {
  var plan = Plan { walls, base_walls: walls, losses: @losses(walls) }
  plan.restart(@losses(walls), @hour)
  @plans.push(plan)
}

pub fn Office.revise(edit self, at: Int, walls: Walls) {
  check(@plans[at].is_undecided(), "wrong_stage")
  losses = @losses(walls)
  edit plan = @plans[at]
  plan.walls = walls
  plan.revision += 1
  if is_minor(plan.base_walls, walls) {
    plan.carry_on(losses, @hour)
  } else {
    plan.base_walls = walls
    plan.base = plan.revision
    plan.restart(losses, @hour)
  }
}

pub fn Office.is_outdated(self, at: Int) -> Bool { @losses(@plans[at].walls) != @plans[at].losses }

pub fn Office.reassess(edit self, at: Int) {
  check(@plans[at].status is :in_review | :before_panel, "wrong_stage")
  if @is_outdated(at) { @plans[at].restart(@losses(@plans[at].walls), @hour) }
}

fn Office.hear(self, at: Int, status: Status) {
  check(@plans[at].status == status, "wrong_stage")
  check(not @is_outdated(at), "study_outdated")
  check(not @plans[at].has_open_period(@hour), "comments_open")
}

pub fn Office.send_back(edit self, at: Int) {
  @hear(at, :in_review)
  @plans[at].status = :returned
}

pub fn Office.recommend(edit self, at: Int) {
  @hear(at, :in_review)
  edit plan = @plans[at]
  if plan.passes() {
    plan.status = :approved
    plan.lapses = @hour + 3
  } else {
    plan.approve_within_limits(@hour, @layouts, otherwise: :before_panel)
  }
}

pub fn Office.grant(edit self, at: Int, limits: Limits) {
  losses = @plans[at].losses
  named = limits.lawns + limits.sunlit_lawns
  check(named.all(lawn => losses.any(loss => loss.lawn == lawn)), "unknown_garden")
  check(
    not losses.any(loss => loss.standard is none and limits.sunlit_lawns.has(loss.lawn)),
    "unknown_day",
  )
  check(limits.lapses <= @hour + 3, "too_long")
  @hear(at, :before_panel)
  check(
    losses.all(loss => not loss.is_breach() or limits.sunlit_lawns.has(loss.lawn)),
    "missing_limit",
  )
  @plans[at].limits = limits
  @plans[at].approve_within_limits(@hour, @layouts, otherwise: :over_limits)
}

pub fn Office.refuse(edit self, at: Int) {
  @hear(at, :before_panel)
  @plans[at].status = :refused
}

pub fn Office.complete(edit self, at: Int) {
  check(@plans[at].is_live(@hour), "wrong_stage")
  @plans[at].status = :built
}

pub fn Office.withdraw(edit self, at: Int) {
  check(@plans[at].is_undecided() or @plans[at].is_live(@hour), "wrong_stage")
  @plans[at].status = :withdrawn
}

pub fn Office.hand_over(edit self, lawn: Lawn, owner: Owner) {
  was = @tenures[lawn]
  if was.owner != owner { @tenures[lawn] = Tenure { owner, number: was.number + 1 } }
}

pub fn Office.may_comment(self, at: Int, lawn: Lawn, owner: Owner) -> Bool {
  @tenures[lawn].owner == owner
    and @plans[at].is_undecided()
    and @plans[at].periods[lawn] is some(period)
    and period.about.tenure == @tenures[lawn]
    and @hour < period.closes
}

pub fn Office.comment(edit self, at: Int, lawn: Lawn, owner: Owner) {
  check(@tenures[lawn].owner == owner, "not_owner")
  check(@may_comment(at, lawn, owner), "no_comment_period")
  edit period = @plans[at].periods[lawn] else panic("the period is open")
  check(period.comments < 20, "too_many_comments")
  period.comments += 1
}
