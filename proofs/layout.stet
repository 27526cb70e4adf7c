part of layout

// The columns that are pinned on a side fill that end of the table, and the rest lie between.
proof fn parts_follow_pins(placed: [Placed]) {
  require lie_side_by_side(placed), pinning.pins_are_at_the_ends(placed)

  spec width = placed.sum(each => each.width)
  spec left = placed.sum(each => if each.pin == :left { each.width } else { 0 })
  spec right = placed.sum(each => if each.pin == :right { each.width } else { 0 })
  claim width == right_edge(placed)
  claim left + right <= width and left + right == pinning.pinned_total(placed)
  claim every each in placed { is_in_part(each, left, width - right, width) }

  if placed.size > 0 { parts_follow_pins(placed[..placed.size - 1]) }
}
