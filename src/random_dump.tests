// Makes up the pictures of an entrant who is nearly right.
import random
import ./convention { Convention, conventions }
import ./picture { Picture }
import ./reference
import ./scene { Scene }
import ./slip { Slip }

pub type Strays = up_to_two | one_in_each_picture

// The pictures of one of the candidates, with stray pixels drawn over them.
pub fn any_dump(
  edit rng: random.Rng,
  scenes: [Scene],
  strays: Strays,
  candidates: [Convention] = conventions,
  slip: Slip? = none,
) -> List<Picture> {
  convention = candidates[rng.below(candidates.size)]
  var pictures = scenes.map(scene => reference.draw(scene, convention, slip))
  spoiled = match strays {
    :up_to_two => List.filled_by(rng.below(3), _ => rng.below(scenes.size))
    :one_in_each_picture => List.filled_by(scenes.size, i => i)
  }

  for i in spoiled {
    pictures[i].set(rng.below(scenes[i].width), rng.below(scenes[i].height))
  }

  pictures
}
