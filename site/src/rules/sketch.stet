// A player's hedges, with the crosses that they've penciled on the plots that they've ruled out.
// The bells, the verdict, Undo and the saves are given just the garden, so they never see a cross.
import ./garden { Garden }
import ./island { Plot }

pub type Sketch { pub readonly garden: Garden, pub readonly crosses: List<Plot> }
  // No plot has both a hedge and a cross, and there's none on yews or rocks.
  claim every plot in @crosses {
    @garden.ground.is_open(plot) and not @garden.planted.has(plot)
  }
  claim every plot: Plot { @crosses.count_of(plot) <= 1 }

pub fn Sketch.new(take garden: Garden) -> Sketch {
  claim result.garden == garden and result.crosses.is_empty()

  Sketch { garden, crosses: [] }
}

// Crosses out one plot, or rubs out its cross. That does nothing where the plot isn't bare.
pub fn Sketch.set_cross(edit self, plot: Plot, is_crossed: Bool) {
  claim @garden == old @garden
  claim @crosses.has(plot)
    == (is_crossed and @garden.ground.is_open(plot) and not @garden.planted.has(plot))
  claim every other: Plot {
    other == plot or @crosses.has(other) == (old @crosses).has(other)
  }

  is_bare = @garden.ground.is_open(plot) and not @garden.planted.has(plot)
  if not is_crossed {
    @crosses.retain(other => other != plot)
  } else if is_bare and not @crosses.has(plot) {
    @crosses.push(plot)
  }
}

// Undo and Redo may bring back a hedge where there's now a cross, which is then rubbed out.
pub fn Sketch.with_garden(self, take garden: Garden) -> Sketch {
  claim result.garden == garden
  claim if garden.ground == @garden.ground {
    every plot: Plot {
      result.crosses.has(plot) == (@crosses.has(plot) and not garden.planted.has(plot))
    }
  }

  crosses = @crosses.filter(plot => garden.ground.is_open(plot) and not garden.planted.has(plot))
  Sketch { garden, crosses }
}
