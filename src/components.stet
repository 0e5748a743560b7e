// The independent parts of a move's error, each of which gives a network one equation.

import ./covariance { Covariance }
import ./fusion { Clue, Fusion }
import ./rounding { rounding_share }

// One of the n independent parts of an error. Its amount is the error's quantities times `weights`,
// and each unit of it adds `effect` to them. An exact direction has a deviation of zero.
internal data Component<n> { weights: [F64; n], effect: [F64; n], deviation: F64 }

internal fn Component.amount<n>(self, error: [F64; n]) -> F64 {
  var amount = 0.0
  for i in 0..n { amount += @weights[i] * error[i] }
  amount
}

// Takes an estimate's error apart, as comparing it with an exact estimate would. So an error that
// can't be told from rounding counts as none.
internal fn independent_components<n>(
  covariance: Covariance<n>,
  magnitudes: [F64; n],
) -> List<Component<n>> {
  claim result.size == n

  // The weights that give what's left of each quantity, once the components so far are taken out.
  var unexplained = [[0.0; n]; n]
  for i in 0..n { unexplained[i][i] = 1.0 }
  var components = List<Component<n>>()
  for Clue { index, finding } in Fusion(Covariance.exact(), covariance, magnitudes).clues {
    var component = Component { weights: unexplained[index], effect: [0.0; n], deviation: 0.0 }
    component.effect[index] = 1.0

    // The quantity's own weight is 1. A trace of another would tie an exact angle to a position.
    // A trace has to be lost in rounding too, since a small unit makes real weights small.
    for i in 0..n {
      weight = component.weights[i].abs()
      is_lost = weight * magnitudes[i] <= rounding_share * magnitudes[index]
      if is_lost and weight <= rounding_share { component.weights[i] = 0.0 }
    }

    if finding is :source(source) {
      component.deviation = source[index].abs()
      for i in 0..n { component.effect[i] = source[i] / source[index] }
    }

    for i in 0..n {
      for j in 0..n {
        unexplained[i][j] -= component.effect[i] * component.weights[j]
      }
    }

    components.push(component)
  }

  components
}
