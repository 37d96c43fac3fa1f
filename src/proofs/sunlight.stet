part of sunlight

// How a count grows over a gap that isn't covered, and then a run that is.
proof fn count_gap_and_run(spans: [Span], from: Int, gap: Int, start: Int, end: Int) {
  require from <= gap <= start <= end
  require every x in gap..start { not is_covered(spans, x) }
  require every x in start..end { is_covered(spans, x) }
  claim count_covered(spans, from, end) == count_covered(spans, from, gap) + end - start
  decreases end - gap

  if end > gap {
    count_gap_and_run(spans, from, gap, min(start, end - 1), end - 1)
  }
}

// The cells that two sets of spans cover, less those that one does, are the newly shaded ones.
proof fn count_difference(
  before: [Span],
  after: [Span],
  from: Int,
  to: Int,
  y: Int,
  ray: Ray,
  standing: [Block],
  added: [Block],
) {
  require every x in from..to { is_covered(before, x) == is_shaded(standing, ray, x, y) }
  require every x in from..to {
    is_covered(after, x) == (is_covered(before, x) or is_shaded(added, ray, x, y))
  }

  claim count_covered(after, from, to) - count_covered(before, from, to)
    == range_list(from, to).count(x => is_lost(standing, added, ray, x, y))
  decreases to - from

  if to > from {
    count_difference(before, after, from, to - 1, y, ray, standing, added)
  }
}

// A plot loses no more in one scene than in another, if each cell that it loses is lost in both.
proof fn loses_no_more(
  plot: Plot,
  ray: Ray,
  standing: [Block],
  added: [Block],
  other_standing: [Block],
  other_added: [Block],
) {
  require every y in plot.y..plot.y + plot.depth {
    every x in plot.x..plot.x + plot.width {
      if is_lost(standing, added, ray, x, y) { is_lost(other_standing, other_added, ray, x, y) }
    }
  }

  claim 0
    <= lost_in_plot(plot, ray, standing, added)
    <= lost_in_plot(plot, ray, other_standing, other_added)

  prove every y in plot.y..plot.y + plot.depth {
    0
      <= lost_in_row(plot, y, ray, standing, added)
      <= lost_in_row(plot, y, ray, other_standing, other_added)
  }
}

// Lowering some of a design's blocks never makes it take more.
pub proof fn lower_takes_less(
  plots: [Plot],
  rays: [Ray],
  standing: [Block],
  low: [Block],
  tall: [Block],
) {
  require is_lower(low, tall)
  claim 0 <= exactly_taken(plots, rays, standing, low) <= exactly_taken(plots, rays, standing, tall)

  prove every ray in rays {
    0
      <= ray.minutes * lost_in_plots(plots, ray, standing, low)
      <= ray.minutes * lost_in_plots(plots, ray, standing, tall)
  } by {
    prove every plot in plots {
      0 <= lost_in_plot(plot, ray, standing, low) <= lost_in_plot(plot, ray, standing, tall)
    } by {
      // Each block shades every cell that it would if it were lower.
      prove every y in plot.y..plot.y + plot.depth {
        every x in plot.x..plot.x + plot.width {
          every i in 0..low.size {
            if shadow.shades(low[i], ray, x, y) { shadow.shades(tall[i], ray, x, y) }
          }
        }
      } by {
        shadow.taller_shades_more(low[i], tall[i], ray, x, y)
      }

      loses_no_more(plot, ray, standing, low, standing, tall)
    }
  }
}

// Shade that's already there and new shade add up to what all of the blocks take together, so no
// minute is counted as both. Nor can they take more than the sun gives.
pub proof fn shade_adds_up(plots: [Plot], rays: [Ray], standing: [Block], added: [Block]) {
  claim exactly_taken(plots, rays, [], standing) + exactly_taken(plots, rays, standing, added)
    == exactly_taken(plots, rays, [], standing + added)
  claim exactly_taken(plots, rays, [], standing + added) <= exact_open_sky(plots, rays)

  spec both = standing + added
  prove every ray in rays {
    lost_in_plots(plots, ray, [], standing) + lost_in_plots(plots, ray, standing, added)
        == lost_in_plots(plots, ray, [], both)
      and lost_in_plots(plots, ray, [], both) <= plots.sum(plot => plot.width * plot.depth)
  } by {
    prove every plot in plots {
      lost_in_plot(plot, ray, [], standing) + lost_in_plot(plot, ray, standing, added)
          == lost_in_plot(plot, ray, [], both)
        and lost_in_plot(plot, ray, [], both) <= plot.width * plot.depth
    } by {
      plot_adds_up(plot, ray, standing, added)
    }
  }

  prove every ray in rays {
    ray.minutes * lost_in_plots(plots, ray, [], standing)
        + ray.minutes * lost_in_plots(plots, ray, standing, added)
      == ray.minutes * lost_in_plots(plots, ray, [], both)
  }

  spec cells = plots.sum(plot => plot.width * plot.depth)
  sum_le(rays, ray => ray.minutes * lost_in_plots(plots, ray, [], both), ray => cells * ray.minutes)
}

proof fn plot_adds_up(plot: Plot, ray: Ray, standing: [Block], added: [Block]) {
  claim lost_in_plot(plot, ray, [], standing) + lost_in_plot(plot, ray, standing, added)
    == lost_in_plot(plot, ray, [], standing + added)
  claim lost_in_plot(plot, ray, [], standing + added) <= plot.width * plot.depth

  prove every y in plot.y..plot.y + plot.depth {
    lost_in_row(plot, y, ray, [], standing) + lost_in_row(plot, y, ray, standing, added)
        == lost_in_row(plot, y, ray, [], standing + added)
      and lost_in_row(plot, y, ray, [], standing + added) <= plot.width
  }
}

// When some blocks are put up in `front`, the `added` ones take no more than before, and less by at
// most what those in front take.
pub proof fn hides_at_most_its_own(
  plots: [Plot],
  rays: [Ray],
  standing: [Block],
  front: [Block],
  added: [Block],
) {
  claim 0
    <= exactly_taken(plots, rays, standing + front, added)
    <= exactly_taken(plots, rays, standing, added)
  claim exactly_taken(plots, rays, standing, added)
    <= exactly_taken(plots, rays, standing + front, added)
      + exactly_taken(plots, rays, standing, front)

  spec both = standing + front
  prove every ray in rays {
    0 <= lost_in_plots(plots, ray, both, added) <= lost_in_plots(plots, ray, standing, added)
      and lost_in_plots(plots, ray, standing, added)
        <= lost_in_plots(plots, ray, both, added) + lost_in_plots(plots, ray, standing, front)
  } by {
    prove every plot in plots {
      0 <= lost_in_plot(plot, ray, both, added) <= lost_in_plot(plot, ray, standing, added)
        and lost_in_plot(plot, ray, standing, added)
          <= lost_in_plot(plot, ray, both, added) + lost_in_plot(plot, ray, standing, front)
    } by {
      prove every y in plot.y..plot.y + plot.depth {
        lost_in_row(plot, y, ray, standing, added)
          <= lost_in_row(plot, y, ray, both, added) + lost_in_row(plot, y, ray, standing, front)
      }
    }
  }
}

// No more cells are sunlit in one scene than in another, if it has all of the other's shade.
proof fn more_shade_less_sun(
  plots: [Plot],
  rays: [Ray],
  minutes: Int,
  less: [Block],
  more: [Block],
) {
  require every plot in plots {
    every y in plot.y..plot.y + plot.depth {
      every x in plot.x..plot.x + plot.width {
        every ray in rays {
          if is_shaded(less, ray, x, y) { is_shaded(more, ray, x, y) }
        }
      }
    }
  }

  claim exactly_sunlit(plots, rays, minutes, more) <= exactly_sunlit(plots, rays, minutes, less)

  prove every plot in plots {
    sunlit_in_plot(plot, rays, minutes, more) <= sunlit_in_plot(plot, rays, minutes, less)
  } by {
    prove every y in plot.y..plot.y + plot.depth {
      sunlit_in_row(plot, y, rays, minutes, more) <= sunlit_in_row(plot, y, rays, minutes, less)
    } by {
      prove every x in plot.x..plot.x + plot.width {
        sun_on_cell(x, y, rays, more) <= sun_on_cell(x, y, rays, less)
      }
    }
  }
}

// Lowering some of a design's blocks never leaves fewer cells sunlit.
pub proof fn lower_leaves_more(
  plots: [Plot],
  rays: [Ray],
  minutes: Int,
  standing: [Block],
  low: [Block],
  tall: [Block],
) {
  require is_lower(low, tall)
  claim exactly_sunlit(plots, rays, minutes, standing + tall)
    <= exactly_sunlit(plots, rays, minutes, standing + low)

  more_shade_less_sun(plots, rays, minutes, standing + low, standing + tall)
}

pub spec fn is_lower(low: [Block], tall: [Block]) -> Bool {
  low.size == tall.size and every i in 0..low.size {
    low[i] == Block { ..tall[i], height: low[i].height } and low[i].height <= tall[i].height
  }
}

pub proof fn alike_leave_same(
  plots: [Plot],
  rays: [Ray],
  minutes: Int,
  these: [Block],
  those: [Block],
) {
  require shade_alike(plots, rays, these, those)
  claim exactly_sunlit(plots, rays, minutes, these) == exactly_sunlit(plots, rays, minutes, those)

  more_shade_less_sun(plots, rays, minutes, these, those)
  more_shade_less_sun(plots, rays, minutes, those, these)
}

// Blocks that cast no shade on a plot leave it as many sunlit cells, wherever they are in the list.
pub proof fn unshaded_plot_keeps_sun(
  plot: Plot,
  rays: [Ray],
  minutes: Int,
  before: [Block],
  far: [Block],
  after: [Block],
) {
  require shade_alike([plot], rays, far, [])
  claim sunlit_in_plot(plot, rays, minutes, before + far + after)
    == sunlit_in_plot(plot, rays, minutes, before + after)

  alike_leave_same([plot], rays, minutes, before + far + after, before + after)
}

// Blocks that take nothing shade no cell that wasn't in shade already.
pub proof fn nothing_taken_changes_no_cell(
  plots: [Plot],
  rays: [Ray],
  standing: [Block],
  added: [Block],
) {
  require exactly_taken(plots, rays, standing, added) == 0
  claim shade_alike(plots, rays, standing + added, standing)

  prove every ray in rays { lost_in_plots(plots, ray, standing, added) >= 0 }

  prove every ray in rays {
    every plot in plots {
      every y in plot.y..plot.y + plot.depth {
        every x in plot.x..plot.x + plot.width { not is_lost(standing, added, ray, x, y) }
      }
    }
  } by {
    a_lost_cell_counts(plot, ray, standing, added, x, y)
  }
}

proof fn a_lost_cell_counts(
  plot: Plot,
  ray: Ray,
  standing: [Block],
  added: [Block],
  x: Int,
  y: Int,
) {
  require plot.has(x, y)
  claim if is_lost(standing, added, ray, x, y) { lost_in_plot(plot, ray, standing, added) > 0 }

  prove range_list(plot.x, plot.x + plot.width)[x - plot.x] == x
  prove range_list(plot.y, plot.y + plot.depth)[y - plot.y] == y
}

proof fn sun_and_shade_add_up(x: Int, y: Int, rays: [Ray], blocks: [Block]) {
  claim sun_on_cell(x, y, rays, blocks) + taken_from_cell(x, y, rays, [], blocks)
    == rays.sum(ray => ray.minutes)
}
