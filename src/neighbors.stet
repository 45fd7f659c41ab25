// Says of each group of links whether a neighbor is at risk, and counts the neighbors that withdraw
// and stay.

import ./layout { Layout }
import ./link { Link }
import ./tally { Tally }

// For each group, whether no neighbor is at risk.
pub fn calm_groups(links: Map<Text, Link>, layout: Layout) -> List<Bool> {
  proved require layout.covers(links)
  claim result.size == layout.zones.size
  claim every group, is_calm in result { is_calm == not is_near_risk(group, links, layout) }

  layout.any(links, links.map((_, link) => link.protection == :at_risk))
    .map(has_risk => not has_risk)
}

pub spec fn is_near_risk(group: Int, links: Map<Text, Link>, layout: Layout) -> Bool {
  any _, link in links {
    link.protection == :at_risk and layout.are_near(group, link.group)
  }
}

pub data Turnover { withdrawing: Size, staying: Size }

// For each group, how many neighbors withdraw, and if any do, how many stay active.
pub fn count_turnover(
  links: Map<Text, Link>,
  layout: Layout,
  withdrawing: Set<Text>,
) -> List<Turnover> {
  proved require layout.covers(links)
  claim result.size == layout.zones.size
  claim every group, each in result {
    each.withdrawing == withdrawing_near(group, links, layout, withdrawing)
      and (each.withdrawing == 0 or each.staying == staying_near(group, links, layout, withdrawing))
  }

  var going = Tally.new(layout), staying = Tally.new(layout), turnover = List<Turnover>()
  if not withdrawing.is_empty() {
    for position in 0..links.size {
      spec done = links.entry_list()[..position]

      invariant going.is_for(layout) and staying.is_for(layout)
      invariant every group in 0..layout.zones.size {
        going.groups.count(other => layout.are_near(group, other)) == done.count(
          each => withdrawing.has(each.key) and layout.are_near(group, each.value.group)
        )
      }

      invariant every group in 0..layout.zones.size {
        staying.groups.count(other => layout.are_near(group, other)) == done.count(
          each => not withdrawing.has(each.key)
            and each.value.is_active()
            and layout.are_near(group, each.value.group)
        )
      }

      link = links.value_at(position)
      if withdrawing.has(links.key_at(position)) {
        going.add(layout, link.group)
      } else if link.is_active() {
        staying.add(layout, link.group)
      }
    }
  }

  spec (gone, stayed) = (going.groups, staying.groups)
  prove every group in 0..layout.zones.size {
    gone.count(other => layout.are_near(group, other))
      == withdrawing_near(group, links, layout, withdrawing)
  }

  prove withdrawing.is_empty() or every group in 0..layout.zones.size {
    stayed.count(other => layout.are_near(group, other))
      == staying_near(group, links, layout, withdrawing)
  }

  for group in 0..layout.zones.size {
    invariant going.is_for(layout)
      and staying.is_for(layout)
      and going.groups == gone
      and staying.groups == stayed
    invariant turnover.size == group and every done, each in turnover {
      each.withdrawing == withdrawing_near(done, links, layout, withdrawing)
        and (each.withdrawing == 0
          or each.staying == staying_near(done, links, layout, withdrawing))
    }

    count = going.near(layout, group)
    turnover.push(Turnover {
      withdrawing: count,
      staying: if count > 0 { staying.near(layout, group) } else { 0 },
    })
  }

  turnover
}

spec fn withdrawing_near(
  group: Int,
  links: Map<Text, Link>,
  layout: Layout,
  withdrawing: Set<Text>,
) -> Int {
  claim (result > 0) == is_near_one_of(withdrawing, group, links, layout)

  links.count((name, link) => withdrawing.has(name) and layout.are_near(group, link.group))
}

spec fn staying_near(
  group: Int,
  links: Map<Text, Link>,
  layout: Layout,
  withdrawing: Set<Text>,
) -> Int {
  claim result + withdrawing_near(group, links, layout, withdrawing)
    <= count_near(group, links, layout)
  claim every name, link in links {
    result > 0
      or withdrawing.has(name)
      or not link.is_active()
      or not layout.are_near(group, link.group)
  }

  links.count(
    (name, link) => not withdrawing.has(name)
      and link.is_active()
      and layout.are_near(group, link.group)
  )
}

pub spec fn count_near(group: Int, links: Map<Text, Link>, layout: Layout) -> Int {
  links.count((_, link) => layout.are_near(group, link.group))
}

pub spec fn is_near_one_of(
  names: Set<Text>,
  group: Int,
  links: Map<Text, Link>,
  layout: Layout,
) -> Bool {
  any name, link in links { names.has(name) and layout.are_near(group, link.group) }
}
