part of crossings

proof fn joined_in_order(front: [Crossing], back: [Crossing]) {
  require are_in_order(front), are_in_order(back)
  require every earlier in front, later in back {
    earlier.wall != later.wall or earlier.inside.last < later.inside.first
  }

  claim are_in_order(front + back)
}

proof fn joining_loses_none(front: [Crossing], back: [Crossing], site: Site, route: Size) {
  require route < site.routes.size

  claim every wall in 0..site.building.walls.size {
    if has_all_of_wall(front, site, route, wall) or has_all_of_wall(back, site, route, wall) {
      has_all_of_wall(front + back, site, route, wall)
    }
  }
}
