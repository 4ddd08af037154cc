// The course of a lesson: count heads, call a turn's groups, check them in, time them, check them
// out, and count again. Children are named by their positions in `children`.
part old_layouts/lesson

import json { Json }
import time { Date }
import ./groups
import ./people { Child, Group, Instructor, Limit, group_size, is_same_name, name_key }

// A number of groups that may share the area.
pub type GroupCount = Int where it >= 1, "must be at least 1"

pub data Settings { places: Limit, turn_length: time.Seconds, most_groups: GroupCount = 1 }

// A turn lasts until the head count after it matches. `time_left` is negative in overtime.
// This is saved. Its version, and those before it, are in old_layouts/lesson.stet.
pub data Turn {
  groups: List<Group>,
  time_left: time.Seconds,
  has_started: Bool = false,
  // Whether its date has been found to be over. Its groups then earn no more water time.
  has_expired: Bool = false,
}

pub type Stage = uncounted | counted | turn(Turn)

pub data Miscount { counted: Int, expected: Size }

pub type Lesson {
  pub readonly settings: Settings,
  pub readonly children: List<Child>,
  pub readonly instructors: List<Instructor>,
  pub readonly stage: Stage = :uncounted,
  // The last head count, if it was wrong.
  pub readonly miscount: Miscount? = none,
  // The position of the instructor who leads the next group, if they're here.
  rota: Size = 0,
  // The date that the marks are for, if it has changed since this lesson was opened (dates.stet).
  pub readonly new_date: Date? = none,
}
  // SPEC.md: "No group exceeds its instructor's limit." Nor is any child in the turn without a
  // group.
  claim if @stage is :turn(turn) {
    @children.all(child => child.place is :bank or child.group < turn.groups.size)
      and every at, group in turn.groups { group_size(@children, at) <= group.instructor.limit }
  } else {
    @children.all(child => child.place is :bank)
  }

  // Nobody can be left out of the head count while they may be in the water.
  claim @children.all(child => not child.is_away or child.place is :bank | :out)

  // Only a check-out confirms that a child is out.
  claim every method except [check_out] { keeps_unconfirmed(old @children, @children) }

  // Only a call takes a child from the bank, and only a head count allows a call.
  claim every method except [call] { keeps_bank(old @children, @children) }
  claim every method except [count_heads] {
    if @stage is :counted { old @stage is :counted }
  }

  // Nobody changes or leaves a group, or changes their number, between the call and the head count.
  claim every method except [call, count_heads] { keeps_groups(old @children, @children) }

  // A head count stands only for as long as the same children are here.
  claim every method {
    if @stage is :counted { keeps_attendance(old @children, @children) }
  }

  // Nothing but another head count takes away the warning of a wrong one.
  claim every method except [count_heads] { @miscount == old @miscount }

  // Only the passing of time changes anyone's water time.
  claim every method except [pass_time, catch_up] { keeps_water_time(old @children, @children) }

  // Once a turn has expired, nobody earns any time until the head count after it.
  claim every method {
    if is_expired(old @stage) {
      keeps_water_time(old @children, @children) and (is_expired(@stage) or @stage is :counted)
    }
  }

  claim every method except [expire_turn, change_date] {
    if is_expired(@stage) { is_expired(old @stage) }
  }

  // Only a check-in puts a child in the water, and only a check-out takes them out of it.
  claim every method except [check_in, check_out] { keeps_swimmers(old @children, @children) }

  // A child stays tired or away, and an instructor away, until the helper says otherwise or the
  // date changes.
  claim every method except [set_tired, change_date] { keeps_tiredness(old @children, @children) }
  claim every method except [set_away, change_date] { keeps_attendance(old @children, @children) }
  claim every method except [set_instructor_away, change_date] { @instructors == old @instructors }
  claim every method except [change_date] { @new_date == old @new_date }

  // Nothing changes who is in the class, what they need, or their practice in earlier lessons.
  claim every method { keeps_class(old @children, @children) }

  // Nothing stops a turn's clock, and only an extra minute winds it back.
  claim every method {
    if old @stage is :turn(was) and @stage is :turn(turn) {
      turn.has_started or not was.has_started
    }
  }

  claim every method except [add_minute] { gains_no_time(old @stage, @stage) }

  // A turn whose date is over, or that breaks a limit, never gets more time in the water.
  claim every method {
    if old @stage is :turn(was) and (was.has_expired or not fits_listed_limits(old self, was)) {
      gains_no_time(old @stage, @stage)
    }
  }

  // A turn keeps the instructors, the limits and the skills that it was called with, and lasts
  // until a head count. Only a call begins one.
  claim every method except [call, count_heads] { keeps_turn(old @stage, @stage) }

  // Only a call moves the rota on.
  claim every method except [call] { @rota == old @rota }

  // Nothing changes the settings, or who the instructors are and how many each may take.
  claim every method {
    @settings == old @settings and keeps_limits(old @instructors, @instructors)
  }

pub Lesson is Json

pub spec fn keeps_turn(before: Stage, after: Stage) -> Bool {
  match before {
    :turn(was) => after is :turn(turn) and turn.groups == was.groups
    :counted | :uncounted => after is not :turn(_)
  }
}

pub spec fn gains_no_time(before: Stage, after: Stage) -> Bool {
  if before is :turn(was) and after is :turn(turn) { turn.time_left <= was.time_left } else { true }
}

pub spec fn is_expired(stage: Stage) -> Bool { stage is :turn(turn) and turn.has_expired }

pub spec fn keeps_limits(before: [Instructor], after: [Instructor]) -> Bool {
  after.size == before.size and every at in 0..before.size {
    after[at].name == before[at].name and after[at].limit == before[at].limit
  }
}

pub spec fn keeps_unconfirmed(before: [Child], after: [Child]) -> Bool {
  after.size == before.size and every at in 0..before.size {
    if before[at].place is :called | :water { after[at].place is :called | :water }
  }
}

spec fn keeps_bank(before: [Child], after: [Child]) -> Bool {
  after.size == before.size and every at in 0..before.size {
    if before[at].place is :bank { after[at].place is :bank }
  }
}

pub spec fn keeps_groups(before: [Child], after: [Child]) -> Bool {
  after.size == before.size and every at in 0..before.size {
    (after[at].place is :bank) == (before[at].place is :bank)
      and after[at].group == before[at].group
      and after[at].number == before[at].number
  }
}

pub spec fn keeps_attendance(before: [Child], after: [Child]) -> Bool {
  after.size == before.size
    and every at in 0..before.size { after[at].is_away == before[at].is_away }
}

pub spec fn keeps_water_time(before: [Child], after: [Child]) -> Bool {
  after.size == before.size and every at in 0..before.size { after[at].today == before[at].today }
}

pub spec fn keeps_swimmers(before: [Child], after: [Child]) -> Bool {
  after.size == before.size
    and every at in 0..before.size { (before[at].place is :water) == (after[at].place is :water) }
}

pub spec fn keeps_tiredness(before: [Child], after: [Child]) -> Bool {
  after.size == before.size
    and every at in 0..before.size { after[at].is_tired == before[at].is_tired }
}

spec fn keeps_class(before: [Child], after: [Child]) -> Bool {
  after.size == before.size and every at in 0..before.size {
    after[at].name == before[at].name
      and after[at].skill == before[at].skill
      and after[at].earlier == before[at].earlier
  }
}

pub spec fn keeps_others(before: [Child], after: [Child], who: Int) -> Bool {
  after.size == before.size and every at in 0..before.size {
    if at != who { after[at] == before[at] }
  }
}

// Why a turn can't carry on after a restart. The name is an instructor's.
pub type Breach = area | over_limit(name: Text) | unlisted(name: Text)

pub type Refusal = not_counted | not_all_out | not_in_turn | is_away | not_out | is_teaching

// Why there's no extra minute.
pub type NoMinute = no_turn | all_out | expired | breaks_limit

pub fn Lesson.new(
  settings: Settings,
  take children: List<Child>,
  take instructors: List<Instructor>,
) -> Lesson {
  require children.all(child => child.place is :bank)

  Lesson { settings, children, instructors }
}

// Starts again from an earlier lesson, with lists that may have been edited since. Its turn carries
// on if it had one, and `listed` has to include that turn's groups.
pub fn resume(
  previous: Lesson,
  settings: Settings,
  take listed: List<Child>,
  take instructors: List<Instructor>,
) -> Lesson {
  require listed.all(child => child.place is :bank)
  claim result.settings == settings and result.instructors == instructors
  claim result.miscount == previous.miscount and result.new_date is none

  // The rota goes on after the same instructor, wherever they're now listed.
  claim if previous.instructors.get(previous.rota - 1) is some(last)
      and instructors.any(one => is_same_name(one.name, last.name)) {
    instructors.get(result.rota - 1) is some(one) and is_same_name(one.name, last.name)
  }

  // The class is as it's listed, water time included, apart from where the turn's children are.
  claim result.children.size == (old listed).size
  claim every at, child in result.children {
    child == Child {
      ..(old listed)[at],
      place: child.place,
      group: child.group,
      number: child.number,
      is_away: child.is_away,
    }
  }

  // A child's mark changes only if they're listed as away and haven't been checked out.
  claim every at, child in result.children {
    child.is_away == (old listed)[at].is_away
      or ((old listed)[at].is_away and any member in previous.children {
        is_same_name(child.name, member.name) and member.place is :called | :water
      })
  }

  // The turn keeps its own instructors, limits and clock, whatever the lists now say. It doesn't
  // grow, and each child is back in their own group, with their own number.
  claim result.stage == if previous.stage is :counted { Stage.uncounted } else { previous.stage }
  claim result.children.count(child => child.place is not :bank)
    == previous.children.count(child => child.place is not :bank)
  claim every member in previous.children {
    if member.place is not :bank {
      any child in result.children {
        is_same_name(child.name, member.name)
          and child.place == member.place
          and child.group == member.group
          and child.number == member.number
      }
    }
  }

  rota = moved_rota(previous, instructors)
  if previous.stage is not :turn(_) {
    return Lesson {
      ..previous,
      settings,
      children: listed,
      instructors,
      stage: :uncounted,
      rota,
      new_date: none,
    }
  }

  for done, member in previous.children {
    invariant listed.count(child => child.place is not :bank)
      == previous.children[..done].count(child => child.place is not :bank)
    invariant every group: Int {
      group_size(listed, group) == group_size(previous.children[..done], group)
    }

    if not member.is_in_turn() { continue }
    at = listed.find_where(
      child => not child.is_in_turn() and is_same_name(child.name, member.name)
    ) else panic("everyone in the turn is listed")
    listed[at].place = member.place
    listed[at].group = member.group
    listed[at].number = member.number

    // `listed` says who is tired or away, but can't leave a swimmer out of the head count.
    if member.needs_check_out() { listed[at].is_away = false }
  }

  Lesson { ..previous, settings, children: listed, instructors, rota, new_date: none }
}

// Finds the rota's place in a list that may have been edited. If the last to be given a group has
// gone, it's at the first of those who came after them that's still listed.
fn moved_rota(previous: Lesson, listed: [Instructor]) -> Size {
  last = previous.instructors.get(previous.rota - 1) else return 0
  if listed.find_where(one => is_same_name(one.name, last.name)) is some(at) { return at + 1 }

  for next in previous.instructors[previous.rota..] {
    if listed.find_where(one => is_same_name(one.name, next.name)) is some(at) { return at }
  }

  0
}

pub fn Lesson.turn(self) -> Turn? {
  if @stage is :turn(turn) { turn } else { none }
}

// Returns the positions of all this turn's children, in the order of their numbers.
pub fn Lesson.lineup(self) -> List<Size> {
  claim result.size == @children.count(child => child.place is not :bank)
  claim every who in result { who < @children.size and @children[who].place is not :bank }
  claim every who, child in @children {
    if child.place is not :bank { result.has(who) }
  }

  claim every group: Int {
    result.count(who => @children[who].group == group) == group_size(@children, group)
  }

  claim is_in_number_order(@children, result)

  groups.positions_in_turn(@children).sorted_by(who => @children[who].number)
}

// Returns the lineup, split into a list for each of the turn's groups.
pub fn Lesson.members(self) -> List<List<Size>> {
  claim result.size == if @stage is :turn(turn) { turn.groups.size } else { 0 }
  claim every group, listed in result { listed.size == group_size(@children, group) }
  claim every group, listed in result {
    every who in listed { who < @children.size and @children[who].is_member_of(group) }
  }

  claim every who, child in @children {
    if child.place is not :bank { result[child.group].has(who) }
  }

  claim every listed in result { is_in_number_order(@children, listed) }

  :turn(turn) = @stage else return []
  lineup = @lineup()
  var members = List.filled(turn.groups.size, List<Size>())
  for done, who in lineup {
    invariant members.size == turn.groups.size
    invariant every group, listed in members {
      listed == lineup[..done].filter(at => @children[at].group == group)
    }

    members[@children[who].group].push(who)
  }

  members
}

spec fn is_in_number_order(children: [Child], positions: [Size]) -> Bool {
  every behind in 0..positions.size {
    every ahead in 0..behind {
      children.get(positions[ahead]) is some(first)
        and children.get(positions[behind]) is some(second)
        and first.number <= second.number
    }
  }
}

pub fn Lesson.children_here(self) -> Size { @children.count(child => not child.is_away) }

pub fn Lesson.is_everyone_out(self) -> Bool { not @children.any(child => child.needs_check_out()) }

// A restart can lower a limit in the middle of a turn, or take an instructor off the list.
pub fn Lesson.breaches(self) -> List<Breach> {
  claim result.is_empty()
    == if @stage is :turn(turn) { fits_listed_limits(self, turn) } else { true }

  :turn(turn) = @stage else return []
  var found = List<Breach>()
  if @children.count(child => child.is_in_turn()) > @settings.places { found.push(:area) }
  for at, group in turn.groups {
    invariant found.is_empty()
      == (@children.count(child => child.place is not :bank) <= @settings.places
        and every done in 0..at { can_lead(self, turn.groups[done], done) })

    name = group.instructor.name
    size = @children.count(child => child.is_member_of(at))
    listed = @instructors.filter(one => is_same_name(one.name, name))
    if listed.is_empty() {
      found.push(:unlisted(name))
    } else if listed.all(one => size > one.limit) {
      found.push(:over_limit(name))
    }
  }

  found
}

// Whether the turn keeps to the limits as they're now listed.
pub spec fn fits_listed_limits(current: Lesson, turn: Turn) -> Bool {
  current.children.count(child => child.place is not :bank) <= current.settings.places
    and every at, group in turn.groups { can_lead(current, group, at) }
}

spec fn can_lead(current: Lesson, group: Group, at: Int) -> Bool {
  any one in current.instructors {
    name_key(one.name) == name_key(group.instructor.name)
      and group_size(current.children, at) <= one.limit
  }
}

// `counted` is the number of children that the helper sees on the bank.
pub fn Lesson.count_heads(edit self, counted: Int) {
  claim succeeds
    == ((old @children).all(child => child.place is :bank | :out)
      and counted == (old @children).count(child => not child.is_away))
  claim if succeeds { @stage is :counted }
  claim if fails {
    @children == old @children
      and @stage == if old @stage is :counted { Stage.uncounted } else { old @stage }
  }

  // A wrong count leaves a warning, and only a right one clears it.
  claim @miscount
    == if succeeds {
      none
    } else if @children.all(child => child.place is :bank | :out) {
      Miscount { counted, expected: @children.count(child => not child.is_away) }
    } else {
      old @miscount
    }

  if not @is_everyone_out() { fail Refusal.not_all_out }

  expected = @children_here()
  if counted != expected {
    if @stage is :counted { @stage = :uncounted }
    @miscount = Miscount { counted, expected }
    fail Miscount { counted, expected }
  }

  for edit child in @children { (child.place, child.group, child.number) = (:bank, 0, 0) }
  @stage = :counted
  @miscount = none
}

pub fn Lesson.call(edit self) {
  // SPEC.md: "The next group is never called until everyone from the last is confirmed out." A
  // child gets back to the bank only by a check-out and a head count, as the type's claims say.
  claim if succeeds { (old @children).all(child => child.place is :bank) }

  // SPEC.md: "Among children ready for the same skill, those with the least water time go first."
  claim if succeeds {
    every chosen in @children {
      every left in @children {
        if chosen.place is not :bank
            and left.place is :bank
            and left.is_ready()
            and left.skill == chosen.skill {
          chosen.today <= left.today
        }
      }
    }
  }

  // After a head count, a turn is called whenever a child and an instructor are ready.
  claim succeeds
    == (old @stage is :counted
      and (old @instructors).any(one => not one.is_away)
      and (old @children).any(child => child.is_ready()))
  claim if fails { identical(self, old self) }
  claim groups.only_calls(old @children, @children)
  claim if succeeds {
    @stage is :turn(turn) and turn.time_left == @settings.turn_length and not turn.has_started
  }

  spec most_groups =
    min((old @settings).most_groups, (old @instructors).count(one => not one.is_away))
  claim if succeeds and @stage is :turn(turn) {
    1 <= turn.groups.size <= most_groups
      and groups.has_right_sizes(@children, turn.groups, @settings.places)
      and groups.has_right_skills(@children, turn.groups)
      and groups.wastes_no_place(@children, turn.groups, most_groups, @settings.places)
      and groups.is_fair_within_skills(@children)
      and groups.is_fair_among_skills(@children, turn.groups)
      and groups.is_numbered(@children)
  }

  // The groups go to the next instructors in the rota, which moves on to the one after the last.
  claim if succeeds and @stage is :turn(turn) {
    due = groups.on_duty(@instructors, old @rota)
    @rota == due[turn.groups.size - 1] + 1
      and every at, group in turn.groups { group.instructor == @instructors[due[at]] }
  }

  // Nobody is given a group while they're away, or two groups at once.
  claim if succeeds and @stage is :turn(turn) {
    every group in turn.groups {
      not group.instructor.is_away and @instructors.has(group.instructor)
    }
  }

  claim if succeeds and @stage is :turn(turn) {
    if @instructors.all_distinct(one => name_key(one.name)) {
      turn.groups.all_distinct(group => name_key(group.instructor.name))
    }
  }

  if @stage is not :counted { fail Refusal.not_counted }

  on_duty = groups.on_duty(@instructors, @rota)
  leaders = on_duty.first_items(@settings.most_groups).map(at => @instructors[at])
  started = groups.form(edit @children, leaders, @settings.places)
  groups.give_numbers(edit @children)

  @rota = on_duty[started.size - 1] + 1
  @stage = :turn(Turn { groups: started, time_left: @settings.turn_length })
}

// The first check-in starts the clock, so that nobody is ever in the water untimed. A child who was
// checked out can be checked in again until the head count, in case that was a slip.
pub fn Lesson.check_in(edit self, who: Size) {
  require who < @children.size
  claim fails == ((old @children)[who].place is :bank or (old @children)[who].is_away)
  claim if fails { identical(self, old self) } else { @children[who].place is :water }
  claim if succeeds { @stage is :turn(turn) and turn.has_started }
  claim keeps_others(old @children, @children, who)

  if not @children[who].is_in_turn() { fail Refusal.not_in_turn }
  if @children[who].is_away { fail Refusal.is_away }

  @children[who].place = :water
  if edit @stage is :turn(turn) { turn.has_started = true }
}

pub fn Lesson.check_out(edit self, who: Size) {
  require who < @children.size
  claim if (old @children)[who].place is not :bank { succeeds and @children[who].place is :out }
  claim keeps_others(old @children, @children, who)

  if not @children[who].is_in_turn() { fail Refusal.not_in_turn }
  @children[who].place = :out
}

// Runs the clock down at once. The children still have to be checked out.
pub fn Lesson.end_turn(edit self) {
  claim if @stage is :turn(turn) { turn.time_left <= 0s }
  claim identical(self, Lesson { ..old self, stage: @stage })

  if edit @stage is :turn(turn) {
    turn.has_started = true
    turn.time_left = min(turn.time_left, 0s)
  }
}

// Overtime isn't taken off the minute. A turn that a new date or a limit has ended stays ended.
pub fn Lesson.add_minute(edit self) {
  claim succeeds == can_have_minute(old self)
  claim if fails { identical(self, old self) }
  claim if succeeds and old @stage is :turn(was) { @stage == :turn(with_minute(was)) }
  claim @children == old @children

  :turn(turn) = @stage else fail NoMinute.no_turn
  if @is_everyone_out() { fail NoMinute.all_out }
  if turn.has_expired { fail NoMinute.expired }
  if not @breaches().is_empty() { fail NoMinute.breaks_limit }

  @stage = :turn(Turn { ..turn, time_left: max(turn.time_left, 0s) + 1m })
}

pub spec fn can_have_minute(current: Lesson) -> Bool {
  current.stage is :turn(turn)
    and current.children.any(child => child.place is :called | :water)
    and not turn.has_expired
    and fits_listed_limits(current, turn)
}

pub spec fn with_minute(turn: Turn) -> Turn {
  Turn { ..turn, time_left: if turn.time_left > 0s { turn.time_left + 1m } else { 1m } }
}

// Ends a turn whose date is over. Its groups may have gone home without being checked out.
pub fn Lesson.expire_turn(edit self) {
  claim if old @stage is :turn(_) {
    @stage is :turn(turn) and turn.has_expired and turn.time_left <= 0s
  }

  @end_turn()
  if edit @stage is :turn(turn) { turn.has_expired = true }
}

// The new date's marks begin at once, though its lesson has to wait for this one to be counted and
// saved.
pub fn Lesson.change_date(edit self, today: Date) {
  claim @new_date == today and @stage is not :counted
  claim every at, child in @children { child == unmarked((old @children)[at]) }
  claim @instructors.all(one => not one.is_away)
  claim if @stage is :turn(turn) { turn.has_expired and turn.time_left <= 0s }

  @expire_turn()
  if @stage is :counted { @stage = :uncounted }
  for edit child in @children { (child.is_tired, child.is_away) = (false, false) }
  for edit one in @instructors { one.is_away = false }
  @new_date = today
}

pub spec fn unmarked(child: Child) -> Child { Child { ..child, is_tired: false, is_away: false } }

// A child who tires in the water stays there until they're checked out.
pub fn Lesson.set_tired(edit self, who: Size, is_tired: Bool) {
  require who < @children.size
  claim fails == (old @children)[who].is_away
  claim if fails {
    identical(self, old self)
  } else {
    @children[who] == Child { ..(old @children)[who], is_tired }
  }

  claim keeps_others(old @children, @children, who)

  if @children[who].is_away { fail Refusal.is_away }
  @children[who].is_tired = is_tired
}

pub fn Lesson.set_away(edit self, who: Size, is_away: Bool) {
  require who < @children.size
  claim fails == (is_away and (old @children)[who].place is :called | :water)
  claim if fails {
    identical(self, old self)
  } else {
    @children[who] == Child { ..(old @children)[who], is_away }
  }

  claim keeps_others(old @children, @children, who)

  if is_away and @children[who].needs_check_out() { fail Refusal.not_out }

  if is_away != @children[who].is_away and @stage is :counted { @stage = :uncounted }
  @children[who].is_away = is_away
}

pub fn Lesson.set_instructor_away(edit self, who: Size, is_away: Bool) {
  require who < @instructors.size

  // The one refusal is for an instructor who has a group, and so can't leave.
  claim fails
    == (is_away and old @stage is :turn(turn) and any group in turn.groups {
      is_same_name(group.instructor.name, (old @instructors)[who].name)
    })

  claim if fails { identical(self, old self) } else { @instructors[who].is_away == is_away }
  claim every at in 0..@instructors.size {
    if at != who { @instructors[at] == (old @instructors)[at] }
  }

  if is_away
      and @stage is :turn(turn)
      and turn.groups.any(group => is_same_name(group.instructor.name, @instructors[who].name)) {
    fail Refusal.is_teaching
  }

  @instructors[who].is_away = is_away
}

pub fn Lesson.pass_time(edit self, elapsed: Duration) {
  require elapsed >= 0s
  claim every at in 0..@children.size {
    @children[at].today
      == (old @children)[at].today
        + if is_earning(@children[at], old @stage) { elapsed } else { 0s }
  }

  :turn(turn) = edit @stage else return
  if turn.has_started { turn.time_left -= elapsed }
  if turn.has_expired { return }

  for edit child in @children {
    if child.place is :water { child.today += elapsed }
  }
}

// The screen looks at the clock several times a second, so a longer gap than this means that the
// computer was asleep, or the program wasn't running.
pub const longest_watched_gap = 1m

// Allows for the time since the lesson was last brought up to date. That's negative if the
// computer's clock has been set back, and the turn then carries on from where it was.
pub fn Lesson.catch_up(edit self, gap: Duration) {
  claim every at in 0..@children.size {
    @children[at] == caught_up((old @children)[at], old @stage, gap)
  }

  // However long the gap, nobody loses time, or gains more than has passed.
  claim every at, before in old @children {
    before.today <= @children[at].today <= before.today + max(gap, 0s)
  }

  // The turn's clock runs down by the same time, so setting the clock back doesn't lengthen it.
  claim if old @stage is :turn(was) { @stage == :turn(run_down(was, gap)) }

  claim if gap > 1m { @stage is not :counted }

  if gap <= 0s { return }
  if gap <= longest_watched_gap { return @pass_time(gap) }

  // A laptop that's shut on a group mustn't credit it with a week of practice.
  match @stage {
    :turn(turn) => @pass_time(min(gap, max(turn.time_left, 0s)))
    :counted | :uncounted => @stage = :uncounted
  }
}

// All of a gap of up to a minute counts, and a longer one counts up to the end of the turn.
pub spec fn counted_time(stage: Stage, gap: Duration) -> Duration {
  claim result >= 0s

  if gap <= 0s { return 0s }
  if gap > 1m and stage is :turn(turn) and turn.time_left < gap {
    max(turn.time_left, 0s)
  } else {
    gap
  }
}

pub spec fn run_down(turn: Turn, gap: Duration) -> Turn {
  if not turn.has_started { return turn }
  Turn { ..turn, time_left: turn.time_left - counted_time(:turn(turn), gap) }
}

spec fn is_earning(child: Child, stage: Stage) -> Bool {
  child.place is :water and not is_expired(stage)
}

pub spec fn caught_up(child: Child, stage: Stage, gap: Duration) -> Child {
  if is_earning(child, stage) {
    Child { ..child, today: child.today + counted_time(stage, gap) }
  } else {
    child
  }
}
