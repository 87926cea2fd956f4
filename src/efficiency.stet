// The efficiency factor of a block design: the harmonic mean of its canonical efficiency factors.
// It's 1 if every block has every variety, and falls as comparisons come to rest on longer chains.
//
// A design has the same factors as its dual, in which blocks and varieties change roles, apart from
// some that are 1. So this works with a matrix that has a row for each block, which is far smaller.

import ./grouping { Grouping }

type Matrix = List<List<F64>>

// The dual's information matrix, scaled so that its eigenvalues are the efficiency factors. One of
// them would be 0, for the overall mean. That one is raised to 1, so the matrix can be inverted.
fn information_matrix(groups: Grouping) -> Matrix {
  roots = groups.blocks.map(block => F64(block.size).sqrt())
  plots = F64(groups.slots().size)
  var matrix = roots.map(a => roots.map(b => a * b / plots))
  for block in 0..matrix.size { matrix[block][block] += 1.0 }

  for blocks in groups.blocks_of {
    for a in blocks {
      for b in blocks {
        matrix[a][b] -= 1.0 / (F64(blocks.size) * roots[a] * roots[b])
      }
    }
  }

  matrix
}

// Inverts in place, by Gauss-Jordan elimination. A positive definite matrix needs no row swaps.
fn invert(edit matrix: Matrix) {
  for pivot in 0..matrix.size {
    divisor = replace(edit matrix[pivot][pivot], 1.0)
    for edit entry in matrix[pivot] { entry /= divisor }

    pivot_row = copy matrix[pivot]
    for index, edit row in matrix {
      if index == pivot { continue }
      multiple = replace(edit row[pivot], 0.0)
      for column, edit entry in row { entry -= multiple * pivot_row[column] }
    }
  }
}

// The blocks have to be linked.
pub fn factor(groups: Grouping) -> F64 {
  var matrix = information_matrix(groups)
  invert(edit matrix)

  varieties = groups.blocks_of.count(blocks => not blocks.is_empty())
  var reciprocals = F64(varieties - groups.blocks.size - 1)
  for block, row in matrix { reciprocals += row[block] }

  F64(varieties - 1) / reciprocals
}
