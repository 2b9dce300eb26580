// The ground as it lies before the dig, and the truth about it.
import ./finds { Find }

// The trench is a row of spots, each with its own stack of layers.
pub table Spot | letter: Str {
  a            | "A"
  b            | "B"
  c            | "C"
  d            | "D"
  e            | "E"
  f            | "F"
}

pub type LayerKind = floor | mosaic | pit | fire | rubbish

// What a digger can tell by looking at a layer. The number says nothing about its age.
pub data Layer { number: Int, kind: LayerKind }

pub fn Layer.name(self) -> Text { "{@kind.name} {@number}" }

// The part of a layer that lies at one spot.
pub data Patch {
  layer: Layer,
  height: Int,  // of its surface above the bedrock, which only the picture uses
  finds: List<Find>,
}

// How far above the bedrock a patch begins and ends, as it looks in section.
pub data Extent { bottom: Int, top: Int }

// Something that happened here, and left a layer.
pub data Event { layer: Layer, story: Text }

// The true year of each layer, by its number.
pub type Years = Map<Int, Int>

pub type Site {
  pub readonly stacks: List<List<Patch>> = List.filled(Spot.all.size, []),  // from the bottom up
  pub readonly events: List<Event> = [],                                    // oldest first
  pub readonly years: Years = Map(),
}
  claim @stacks.size == Spot.all.size
  claim every stack in @stacks { is_true_to(stack, @years) }

// No layer lies on a later one, and each holds only finds that it could have held.
pub spec fn is_true_to(stack: [Patch], years: Years) -> Bool {
  (every patch in stack {
    years.has(patch.layer.number)
      and every find in patch.finds { find.fits(years[patch.layer.number]) }
  })
    and every upper in 0..stack.size {
      every lower in 0..upper {
        years[stack[lower].layer.number] <= years[stack[upper].layer.number]
      }
    }
}

pub fn Site.new() -> Site { Site {} }

pub fn Site.stack(self, spot: Spot) -> [Patch] { @stacks[Int(spot)] }

pub fn Site.height(self, spot: Spot) -> Int { @stack(spot).last()?.height else 0 }

pub fn Site.extent(self, spot: Spot, level: Size) -> Extent {
  stack = @stack(spot)
  Extent { bottom: stack[..level].last()?.height else 0, top: stack[level].height }
}

// Adds an event to the history. Its layer then goes down a spot at a time, by `lay`.
pub fn Site.begin(edit self, take event: Event, year: Int) {
  require not @years.has(event.layer.number)

  @years[event.layer.number] = year
  @events.push(event)
}

pub fn Site.lay(edit self, spot: Spot, take patch: Patch) {
  require @years.has(patch.layer.number)
  require every _, year in @years { year <= @years[patch.layer.number] }
  require patch.finds.all(find => find.fits(@years[patch.layer.number]))

  @stacks[Int(spot)].push(patch)
}

// Digs away all but the lowest `kept` layers at a spot, as a pit or the builders' machine does.
pub fn Site.cut(edit self, spot: Spot, kept: Size) { @stacks[Int(spot)].truncate(kept) }
