// Valve timings, in whole controller ticks, and the schedule that they give the two beds.
import json { Json }

// The upper limit only keeps sums of ticks far from overflow.
pub type Ticks = Int where 0 <= it <= 1_000_000_000

// One bed is fed for as long as the other is vented and then purged. Then the two are joined to
// equalize their pressures, and change places.
pub data Timing { vent: Ticks, purge: Ticks, equalize: Ticks }
  where vent + purge >= 1, "vent and purge can't both be 0, or no bed would be fed"

pub Timing is Json

// A third of a half cycle, named for what the bed that isn't being fed does.
pub type Stage = vent | purge | equalize

pub type Step = feed | vent | purge | equalize

table fed_step(stage: Stage) -> Step {
  :vent or :purge => :feed
  :equalize       => :equalize
}

table resting_step(stage: Stage) -> Step {
  :vent     => :vent
  :purge    => :purge
  :equalize => :equalize
}

pub fn Timing.ticks(self, stage: Stage) -> Ticks {
  match stage {
    :vent => @vent
    :purge => @purge
    :equalize => @equalize
  }
}

pub fn Timing.feed(self) -> Int { @vent + @purge }
pub fn Timing.half_cycle(self) -> Int { @vent + @purge + @equalize }
pub fn Timing.cycle(self) -> Int { 2 * @half_cycle() }

// The ticks `start..end` of a cycle, in which no valve moves. A skipped stage has an empty slot.
pub data Slot { start: Int, end: Int, stage: Stage, bed_a: Step, bed_b: Step }

fn Timing.slot(self, stage: Stage, start: Int) -> Slot {
  Slot {
    start,
    end: start + @ticks(stage),
    stage,
    bed_a: fed_step(stage),
    bed_b: resting_step(stage),
  }
}

fn Slot.mirrored(self, delay: Int) -> Slot {
  Slot { start: @start + delay, end: @end + delay, stage: @stage, bed_a: @bed_b, bed_b: @bed_a }
}

pub fn Timing.schedule(self) -> [Slot; 6] {
  spec half = @vent + @purge + @equalize

  // The slots cover the cycle, with no gap or overlap, and last as long as was asked.
  claim result[0].start == 0 and result[5].end == 2 * half
  claim every i in 1..6 { result[i].start == result[i - 1].end }
  claim every slot in result {
    slot.end - slot.start
      == if slot.bed_a is :vent or slot.bed_b is :vent {
        @vent
      } else if slot.bed_a is :purge or slot.bed_b is :purge {
        @purge
      } else {
        @equalize
      }
  }

  // Each bed does what the other did exactly half a cycle earlier.
  claim every i in 0..3 {
    result[i + 3].start == result[i].start + half
      and result[i + 3].bed_a == result[i].bed_b
      and result[i + 3].bed_b == result[i].bed_a
  }

  // The beds are never fed together, and a purge always has a fed bed to take its gas from.
  claim every slot in result {
    (slot.bed_a is :equalize and slot.bed_b is :equalize)
      or (slot.bed_a is :feed and slot.bed_b is :vent | :purge)
      or (slot.bed_b is :feed and slot.bed_a is :vent | :purge)
  }

  vent = @slot(:vent, 0)
  purge = @slot(:purge, vent.end)
  equalize = @slot(:equalize, purge.end)
  delay = @half_cycle()
  [vent, purge, equalize, vent.mirrored(delay), purge.mirrored(delay), equalize.mirrored(delay)]
}

// The timings that a search may choose from.
pub data Range { shortest: Timing, longest: Timing }
  where shortest.vent <= longest.vent
      and shortest.purge <= longest.purge
      and shortest.equalize <= longest.equalize, "has a step whose shortest is above its longest"

pub Range is Json

pub fn Range.has(self, timing: Timing) -> Bool {
  claim result == every stage: Stage {
    @shortest.ticks(stage) <= timing.ticks(stage) <= @longest.ticks(stage)
  }

  @shortest.vent <= timing.vent <= @longest.vent
    and @shortest.purge <= timing.purge <= @longest.purge
    and @shortest.equalize <= timing.equalize <= @longest.equalize
}

pub fn Range.nearest(self, vent: Int, purge: Int, equalize: Int) -> Timing {
  claim @has(result)

  Timing {
    vent: vent.clamp(@shortest.vent, @longest.vent),
    purge: purge.clamp(@shortest.purge, @longest.purge),
    equalize: equalize.clamp(@shortest.equalize, @longest.equalize),
  }
}
