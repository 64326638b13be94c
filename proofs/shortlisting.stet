// When shortlists leave the least total as it was. None of this is built.

import ../costs { Costs, Link }
import ../shortlists { Length, has_place, is_cheaper, is_least_total, is_restriction }
import ./reordering { Order, is_no_dearer, is_reordered, order_keeps_sum }

// A shortlist with room for every permitted link drops none.
pub proof fn ample_length_keeps_total(costs: Costs, length: Length?, total: Int) {
  require is_least_total(costs, length, total)
  require if length is some(places) {
    every links in costs.links { links.count(link => link != :forbidden) <= places }
  }

  claim costs.is_least_total(total)

  // A link isn't cheaper than itself, so those that are can't fill the shortlist.
  prove every links in costs.links {
    every link in links { link == :forbidden or has_place(link, links, length) }
  }
}

// As `is_no_dearer`, for the pairings that keep to the shortlists.
pub proof fn is_no_dearer_shortlisted(
  costs: Costs,
  shuffled: Costs,
  rows: Order,
  columns: Order,
  length: Length?,
  total: Int,
  shuffled_total: Int,
) {
  require is_reordered(costs, shuffled, rows, columns)
  require is_least_total(costs, length, total), is_least_total(shuffled, length, shuffled_total)
  claim shuffled_total <= total

  prove every at, row in rows.sources {
    every link: Link {
      has_place(link, shuffled.links[at], length) == has_place(link, costs.links[row], length)
    }
  } by {
    order_keeps_place(link, costs.links[row], shuffled.links[at], columns, length)
  }

  prove every kept: Costs {
    every kept_shuffled: Costs {
      if is_restriction(kept, costs, length)
          and kept.is_least_total(total)
          and is_restriction(kept_shuffled, shuffled, length)
          and kept_shuffled.is_least_total(shuffled_total) {
        shuffled_total <= total
      }
    }
  } by {
    is_no_dearer(kept, kept_shuffled, rows, columns, total, shuffled_total)
  }
}

proof fn order_keeps_place(
  link: Link,
  links: [Link],
  shuffled: [Link],
  order: Order,
  length: Length?,
) {
  require order.is_one_to_one(links.size), shuffled.size == links.size
  require every at, source in order.sources { shuffled[at] == links[source] }
  claim has_place(link, shuffled, length) == has_place(link, links, length)

  order_keeps_sum(
    order,
    at => Int(is_cheaper(links.get(at) else :forbidden, link)),
    at => Int(is_cheaper(shuffled.get(at) else :forbidden, link)),
  )

  // Those two sums are the two counts of cheaper links.
  counts_by_position(link, links)
  counts_by_position(link, shuffled)
}

proof fn counts_by_position(link: Link, links: [Link]) {
  claim links.count(other => is_cheaper(other, link))
    == range_list(0, links.size).sum(at => Int(is_cheaper(links.get(at) else :forbidden, link)))
}
