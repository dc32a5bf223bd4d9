// Builds the Huffman codes that DEFLATE uses (RFC 1951, section 3.2.2).

pub const max_length = 15

pub type Length = u8 where it <= max_length

// `bits` has the code's first bit lowest, ready to be written. An unused symbol's length is 0.
pub data Code { bits: u16, length: Length }

// Gives each symbol a code, by how often it occurs.
pub fn codes_for(counts: [Int]) -> List<Code> {
  require counts.count(count => count > 0) >= 2

  // Halving the counts evens them out, which makes the tree shallower. It's seldom needed twice.
  var weights = copy counts
  loop {
    depths = leaf_depths(weights)
    if depths.all(depth => depth <= max_length) { return canonical_codes(depths) }
    for edit weight in weights { weight = weight.ceil_div(2) }
  }
}

data Node { weight: Int, parent: Int = 0, depth: Int = 0 }

// Each symbol's depth in a Huffman tree, or 0 if its weight is 0.
fn leaf_depths(weights: [Int]) -> List<Int> {
  var symbols = List.filled_by(weights.size, symbol => symbol)
  symbols.retain(symbol => weights[symbol] > 0)
  symbols.sort_by_int(symbol => weights[symbol])

  // The leaves come first, and then the branches as they're made. Both run from light to heavy,
  // so the lightest node with no parent is always the next leaf or the next branch.
  var nodes = symbols.map(symbol => Node { weight: weights[symbol] })
  var leaf = 0, branch = symbols.size
  for _ in 1..symbols.size {
    var weight = 0
    for _ in 0..2 {
      is_leaf =
        leaf < symbols.size and (branch == nodes.size or nodes[leaf].weight <= nodes[branch].weight)
      edit lightest = if is_leaf { leaf } else { branch }
      nodes[lightest].parent = nodes.size
      weight += nodes[lightest].weight
      lightest += 1
    }

    nodes.push(Node { weight })
  }

  for at in reverse 0..nodes.size - 1 { nodes[at].depth = nodes[nodes[at].parent].depth + 1 }

  var depths = List.filled(weights.size, 0)
  for at, symbol in symbols { depths[symbol] = nodes[at].depth }
  depths
}

// Shorter codes come first, and codes of one length are in the order of their symbols.
fn canonical_codes(lengths: [Int]) -> List<Code> {
  var counts = [0; max_length + 1], next = [0; max_length + 1]
  for length in lengths { counts[length] += 1 }
  for length in 2..=max_length { next[length] = 2 * (next[length - 1] + counts[length - 1]) }

  lengths.map(length => {
    var reversed = 0
    for bit in 0..length { reversed = (reversed << 1) | ((next[length] >> bit) & 1) }
    next[length] += 1
    Code { bits: u16(reversed), length: u8(length) }
  })
}
