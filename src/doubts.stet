// Takes a closer look, for what the grid was too coarse to show. A doubt is told to the user, but
// the verdict stays with the morph's own grid.
import ./film { Film, shots }
import ./morph { Morph }
import ./topology { Counts }

// A grid twice as fine counts this solid differently.
pub data Doubt { solid: Size, finer: Counts }

pub fn find(morph: Morph, film: Film) -> List<Doubt> {
  var found = List<Doubt>()
  for shot in shots(film.frames) {
    frame = film.frames[shot.first]
    :stop(:solid(index)) = frame.stage else continue
    finer = morph.shape(frame.stage, frame.alignment).counts(morph.spacing / 2)
    if finer != frame.counts { found.push(Doubt { solid: index, finer }) }
  }

  found
}
