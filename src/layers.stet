// Turns a job on a layer's number into steps at spots.
import ./dig { Dig, Refusal }
import ./site { Spot }
import ./steps { Job, Step }

pub spec fn shows(dig: Dig, spot: Spot, layer_number: Int) -> Bool {
  dig.face(spot) is some(face) and face.layer.number == layer_number
}

// The steps that a job on a layer stands for just now.
pub fn spell_out(dig: Dig, job: Job, number: Int) -> List<Step> {
  // A number is refused only if its layer is uncovered nowhere, and stands for no other spots.
  claim succeeds == any spot: Spot { shows(dig, spot, number) }
  claim if succeeds {
    every step in result {
      step is :work(same, spot) and same == job and shows(dig, spot, number)
    }
  }

  // They come from A to F, once each. A drawing takes the first, and another job takes them all.
  claim if succeeds {
    every later in 0..result.size {
      every earlier in 0..later {
        result[earlier] is :work(_, left)
          and result[later] is :work(_, right)
          and Int(left) < Int(right)
      }
    }
  }

  claim if succeeds {
    every spot: Spot {
      if shows(dig, spot, number) {
        if job == :draw {
          result.size == 1 and result[0] is :work(_, first) and Int(first) <= Int(spot)
        } else {
          result.has(:work(job, spot))
        }
      }
    }
  }

  var spots = Spot.all.filter(spot => dig.face(spot)?.layer.number == number)
  if spots.is_empty() { fail Refusal.not_uncovered(number) }

  // One drawing takes in all the spots.
  if job == :draw { spots.truncate(1) }
  spots.map(spot => Step.work(job, spot))
}
