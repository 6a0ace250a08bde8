// One call-out: where the apprentice is, what she has found out, and what she can do. Time passes
// only while she does something.
import ./grid { Direction, Square }
import ./house { House }
import ./pans { Pan }
import ./structure { Layer, Spot }
import ./timing { minute, minutes_rounded_down, seconds_in }
import ./water { Dampness, Patch, Water }

const ladder_ticks = minute
const touch_ticks = 2
const pan_ticks = 1
const hose_moving_ticks = minute
const wait_ticks = 2 * minute
const longest_watch_ticks = 10 * minute
const torch_reach = 3

// The help says that this much water opens any hole. Only claims use it.
const advised_soak_minutes = 8

// `pace` is the ticks that one step takes. `in_reach` is what she can touch, from the top down, and
// `under_drips` is what a drip that she could see or catch lands on.
pub table Level | title: Str | pace: Int | in_reach: List<Layer>           | under_drips: List<Layer> {
  rooms         | "Rooms"    | 1         | [:ceiling, :floor]              | [:floor]
  attic         | "Attic"    | 2         | [:framing, :plumbing, :ceiling] | [:plumbing, :ceiling]
  roof          | "Roof"     | 1         | [:roof]                         | []
}

// Why she can't do what was asked.
pub type Refusal =
  | wall
  | chimney
  | edge
  | off_ladder
  | no_such_level
  | hose_is_off
  | pan_on_roof
  | out_of_pans
  | roof_out_of_reach

// What a surface felt like when she last touched it. It may have changed since.
pub data Note { feel: Dampness, at: Size }

// What ended a watch. If a pan and a drip start together, it's the pan.
pub type News = pan | drip | nothing

pub type Job {
  pub readonly house: House,
  pub readonly water: Water = Water.new(),
  pub readonly level: Level = :rooms,
  pub readonly square: Square,
  pub readonly seen: Set<(Level, Square)> = Set(),
  // Each surface's latest touch, from either side.
  pub readonly notes: Map<Spot, Note> = Map(),
  // The wettest thing that she felt at her latest touch on each square of each level.
  pub readonly plan_notes: Map<(Level, Square), Note> = Map(),
  pub readonly pans: List<Pan> = [],
  // The squares that she has chalked. They aren't patched until the storm.
  pub readonly repairs: List<Square> = [],
  pub readonly hose: Patch? = none,
  // When the latest hose test began.
  pub readonly test_began: Size = 0,
}
  claim @water.keeps_to_paths(@house) and @water.avoids_chimney(@house)
  claim not @house.is_chimney(@square)
  claim every square in @repairs { @repairs.count_of(square) == 1 }
  claim every method { @continues(old self) }

  // A pan stands below the timbers, so none can keep a hole's water off the timber under it.
  claim every pan in @pans {
    every spot in pan.covers { spot.layer is not :framing }
  }

  // The hose has soaked its patch since the test began, so its holes leak after the advised soak.
  claim if @hose is some(patch) {
    @test_began <= @water.now and @water.has_soaked(@house, patch, @water.now - @test_began)
  }

  claim every timber: Spot {
    if @is_under_hosed_hole(timber) and is_past_advised_soak(@water.now - @test_began) {
      @water.last_wet.get(timber) == @water.now
    }
  }

  // With the hose off and the house drained, nothing that she does wets anything.
  claim every method {
    if old @hose is none and (old @water.drops).is_empty() {
      @water.drops.is_empty()
        and every spot: Spot { @water.last_wet.get(spot) == (old @water.last_wet).get(spot) }
    }
  }

  // Her marks stay as she left them, whatever else she does.
  claim every method except [toggle_repair] { @repairs == old @repairs }

  // She only learns how wet something is by touching it.
  claim every method except [touch] {
    identical(@notes, old @notes) and identical(@plan_notes, old @plan_notes)
  }

// Since `before`, no hole has moved, the clock hasn't gone back, and nothing has been dried early.
pub spec fn Job.continues(self, before: Job) -> Bool {
  identical(@house, before.house) and @water.follows(before.water)
}

spec fn is_past_advised_soak(ticks: Int) -> Bool { seconds_in(ticks) > advised_soak_minutes * 60 }

// Whether this is the timber under a hole in the hose's patch, and the advised soak is enough for
// that hole, as it is for every generated one.
spec fn Job.is_under_hosed_hole(self, timber: Spot) -> Bool {
  timber.layer is :framing
    and @hose is some(patch)
    and patch.covers(timber.square)
    and @house.structure.fall_from(Spot { ..timber, layer: :roof }) == timber
    and any leak in @house.secret_leaks() {
      leak.entry == timber.square and leak.soak_minutes <= advised_soak_minutes
    }
}

pub fn Job.new(take home: House) -> Job {
  claim result.water.last_wet.is_empty() and result.water.drops.is_empty() and result.hose is none
  claim result.repairs.is_empty() and identical(result.house, home)

  var job = Job { square: home.plan.ladder, house: home }
  job.look_around()
  job
}

// From a doorway she sees into both rooms.
pub fn Job.can_see(self, square: Square) -> Bool {
  match @level {
    :rooms => @house.plan.rooms.any(room => room.borders(@square) and room.borders(square))
    :attic =>
      (square.x - @square.x).pow(2) + (square.y - @square.y).pow(2) <= torch_reach.pow(2) + 1
    :roof => true
  }
}

pub fn Job.has_seen_stain(self, square: Square) -> Bool {
  @house.has_stain(square) and @seen.has((:rooms, square))
}

// Whether she made this note since the latest hose test began.
pub fn Job.is_fresh(self, note: Note) -> Bool { note.at > @test_began }

// How long the hose has been on its patch, or none if it's off.
pub fn Job.hose_minutes_rounded_down(self) -> Int? {
  if @hose is none { none } else { minutes_rounded_down(@water.now - @test_began) }
}

pub fn Job.spots_in_reach(self) -> List<Spot> {
  @level.in_reach
    .map(layer => Spot { square: @square, layer })
    .filter(spot => @house.structure.has(spot))
}

fn drip_spots(level: Level, square: Square) -> List<Spot> {
  level.under_drips.map(layer => Spot { square, layer })
}

pub fn Job.sees_drip(self, square: Square) -> Bool {
  drip_spots(@level, square).any(spot => @water.landings.has(spot)) and @can_see(square)
}

fn Job.drips_in_sight(self) -> List<Square> {
  claim every square: Square { result.has(square) == @sees_drip(square) }

  @water.landings.map(spot => spot.square).filter(square => @sees_drip(square))
}

pub fn Job.pan_at(self, level: Level, square: Square) -> read Pan? {
  @pans.first_where(pan => pan.covers == drip_spots(level, square))
}

// The spots that her pans keep drips off.
pub fn Job.covered_spots(self) -> List<Spot> { @pans.flat_map(pan => pan.covers) }

pub fn Job.walk(edit self, direction: Direction) {
  to = @square.step(direction) else fail Refusal.edge
  if @level is :rooms and @house.plan.is_wall(to) { fail Refusal.wall }
  if @house.is_chimney(to) { fail Refusal.chimney }
  @square = to
  @look_around()
  @spend(@level.pace)
}

pub fn Job.climb_up(edit self) { @climb_to(Level.all.get(Int(@level) + 1)) }

pub fn Job.climb_down(edit self) { @climb_to(Level.all.get(Int(@level) - 1)) }

fn Job.climb_to(edit self, level: Level?) {
  if @square != @house.plan.ladder { fail Refusal.off_ladder }
  @level = level else fail Refusal.no_such_level
  @look_around()
  @spend(ladder_ticks)
}

// She touches everything in reach on her square.
pub fn Job.touch(edit self) {
  claim every spot in @spots_in_reach() {
    @notes.get(spot) is some(note)
      and note.at == @water.now
      and note.feel == @water.promised_feel(spot, @house.structure.surfaces[spot].material)
  }

  // Once the hose has given the advised soak, she can't miss a hole in its patch.
  claim every spot in @spots_in_reach() {
    if (old self).hose_minutes_rounded_down() is some(minutes)
        and minutes >= advised_soak_minutes
        and @is_under_hosed_hole(spot) {
      @notes[spot].feel is :wet
    }
  }

  // She learns nothing about any other square.
  claim every spot: Spot {
    if spot.square != @square { @notes.get(spot) == (old @notes).get(spot) }
  }

  // Only the plan of her own level changes, and only on her square.
  claim every level: Level {
    every square: Square {
      if level != @level or square != @square {
        @plan_notes.get((level, square)) == (old @plan_notes).get((level, square))
      }
    }
  }

  // That gets the note of the wettest surface that she has just felt.
  claim @plan_notes.get((@level, @square)) is some(noted)
    and (any spot in @spots_in_reach() { @notes[spot] == noted })
    and every spot in @spots_in_reach() { Int(@notes[spot].feel) <= Int(noted.feel) }

  @spend(touch_ticks)
  for spot in @spots_in_reach() {
    feel = @water.dampness(spot, @house.structure.at(spot).material)
    @notes[spot] = Note { feel, at: @water.now }
  }

  wettest = @spots_in_reach().map(spot => @notes[spot]).max_by(note => Int(note.feel))
  @plan_notes[(@level, @square)] = wettest else panic("there's always something in reach")
}

// The helper shuts the water off to move, so there's never more than one patch under the hose.
pub fn Job.start_hose(edit self, patch: Patch) {
  @hose = none
  @spend(hose_moving_ticks)
  @hose = patch
  @test_began = @water.now
}

pub fn Job.stop_hose(edit self) {
  if @hose is none { fail Refusal.hose_is_off }
  @hose = none
}

// Sets a pan on her square, or picks up the one that's there.
pub fn Job.toggle_pan(edit self) {
  if @level is :roof { fail Refusal.pan_on_roof }
  covers = drip_spots(@level, @square)
  if @pans.find_where(pan => pan.covers == covers) is some(index) {
    _ = @pans.remove(index)
  } else {
    letter = pans.spare_letter(@pans) else fail Refusal.out_of_pans
    @pans.push(Pan { letter, covers })
  }

  @spend(pan_ticks)
}

// Marks her square for repair, or rubs out the mark that's there.
pub fn Job.toggle_repair(edit self) {
  claim fails == (@level is :rooms)
  claim every square: Square {
    (@repairs.has(square) != (old @repairs).has(square)) == (succeeds and square == @square)
  }

  if @level is :rooms { fail Refusal.roof_out_of_reach }
  here = @square
  if @repairs.has(here) { @repairs.retain(square => square != here) } else { @repairs.push(here) }
}

pub fn Job.wait(edit self) {
  // It's just like standing there for two minutes.
  claim seconds_in(@ticks_since(old self)) == 2 * 60
  claim identical(self, (old self).after_standing(@ticks_since(old self)))

  @spend(wait_ticks)
}

// The job once she has stood where she is, doing nothing, for this many ticks.
pub spec fn Job.after_standing(self, ticks: Int) -> Job {
  if ticks <= 0 { self } else { @after_standing(ticks - 1).a_tick_later() }
}

fn Job.a_tick_later(self) -> Job {
  var later = self
  later.tick()
  later
}

spec fn Job.ticks_since(self, start: Job) -> Int { @water.now - start.water.now }

// What she has heard or seen start, a tick after `before`.
spec fn Job.news_since(self, before: Job) -> News {
  if any pan in @pans { pan.spell?.first == @water.now } { return :pan }
  if any square: Square { @sees_drip(square) and not before.sees_drip(square) } { return :drip }
  :nothing
}

// The news of this tick of standing there, counting from 1.
spec fn Job.news_in(self, tick: Int) -> News {
  @after_standing(tick).news_since(@after_standing(tick - 1))
}

pub fn Job.keep_watch(edit self) -> News {
  spec start = old self

  // It takes from 15 seconds to ten minutes, and is just like standing there for that long.
  claim 15 <= seconds_in(@ticks_since(start)) <= 10 * 60
  claim identical(self, start.after_standing(@ticks_since(start)))

  // It ends with the first tick that brings news, and only runs out if none does.
  claim result == start.news_in(@ticks_since(start))
  claim every tick in 1..@ticks_since(start) { start.news_in(tick) is :nothing }
  claim result is not :nothing or seconds_in(@ticks_since(start)) == 10 * 60

  // From the roof she can't see indoors, so with no pan out it tells her nothing.
  claim if @level is :roof and @pans.is_empty() { result is :nothing }

  for done in 0..longest_watch_ticks {
    invariant @ticks_since(start) == done and identical(self, start.after_standing(done))

    news = @watch_a_tick()
    if news is not :nothing { return news }
  }

  :nothing
}

// A drip that she can't see isn't news, since that would give it away.
fn Job.watch_a_tick(edit self) -> News {
  claim identical(self, (old self).a_tick_later()) and result == @news_since(old self)

  dripping = @drips_in_sight()
  @tick()
  if @pans.any(pan => pan.spell?.first == @water.now) { return :pan }
  if @drips_in_sight().any(square => not dripping.has(square)) { :drip } else { :nothing }
}

fn Job.look_around(edit self) {
  for square in grid.all_squares() {
    if @can_see(square) { @seen.add((@level, square)) }
  }
}

fn Job.spend(edit self, ticks: Int) {
  claim identical(self, (old self).after_standing(ticks))
  claim @ticks_since(old self) == max(ticks, 0)

  for done in 0..ticks {
    invariant @ticks_since(old self) == done and identical(self, (old self).after_standing(done))

    @tick()
  }
}

fn Job.tick(edit self) {
  proof nothing_shields_timber(self)
  @water.tick(@house, @hose, @covered_spots())

  // So after the advised soak that timber is wet, as Job claims.
  prove every timber: Spot {
    if (old self).is_under_hosed_hole(timber) and is_past_advised_soak(@water.now - @test_began) {
      @water.last_wet.get(timber) == @water.now
    }
  }

  for edit pan in @pans {
    if pan.covers.any(spot => @water.landings.has(spot)) { pan.catch_drip(@water.now) }
  }
}

// Neither a pan nor the chimney keeps water from the timber under a hosed hole.
proof fn nothing_shields_timber(work: Job) {
  claim every spot in work.covered_spots() { spot.layer is not :framing }
  claim every timber: Spot {
    if work.is_under_hosed_hole(timber) { not work.house.is_chimney(timber.square) }
  }
}
