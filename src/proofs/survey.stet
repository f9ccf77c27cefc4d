// Why a site's two lists of parcels say just which land allows a turbine there.
part of survey

// The parcels that the buffers around the point need, and those that they bar.
spec fn is_needed_by(buffers: [Buffer], point: Point, parcel: Size) -> Bool {
  any buffer in buffers {
    buffer.condition == :left_out(parcel) and not is_outside(buffer, point)
  }
}

spec fn is_barred_by(buffers: [Buffer], point: Point, parcel: Size) -> Bool {
  any buffer in buffers {
    buffer.condition == :included(parcel) and not is_outside(buffer, point)
  }
}

spec fn is_listed(buffer: Buffer, needs: [u16], bars: [u16]) -> Bool {
  match buffer.condition {
    :always => false
    :included(i) => any parcel in bars { parcel == i }
    :left_out(i) => any parcel in needs { parcel == i }
  }
}

spec fn is_too_near(area: Region, point: Point, parcel: Int) -> Bool {
  0 <= parcel < area.tracts.size
    and not is_ground_far(area.tracts[parcel].outline.edges, point, area.clearances.unleased)
}

// The lists have each parcel that they should, and no other.
spec fn is_surveyed(site: Site, area: Region) -> Bool {
  opaque

  (every parcel in site.needs {
    is_needed_by(area.buffers, site.point, parcel) or is_too_near(area, site.point, parcel)
  })
    and (every parcel in site.bars { is_barred_by(area.buffers, site.point, parcel) })
    and (every buffer in area.buffers {
      is_outside(buffer, site.point) or is_listed(buffer, site.needs, site.bars)
    })
    and every i in 0..area.tracts.size {
      if is_too_near(area, site.point, i) {
        any parcel in site.needs { parcel == i }
      }
    }
}

proof fn lists_decide(ground: Survey, site: Site, land: Land) {
  require ground.sites.has(site)

  claim meets(land, site.needs, site.bars) == allows_point(ground.area, land, site.point)

  area = ground.area
  prove is_surveyed(site, area)
  prove keeps_out_of(area.buffers, land, site.point) == area.is_clear_of_homes(land, site.point)
}

proof fn needs_add_up(ground: Survey, chosen: [Size], needs: [u16], bars: [u16], land: Land) {
  require every site in chosen { site < ground.sites.size }
  require every parcel in needs {
    any site in chosen { ground.sites[site].needs.has(parcel) }
  }

  require every parcel in bars {
    any site in chosen { ground.sites[site].bars.has(parcel) }
  }

  require every site in chosen {
    (every parcel in ground.sites[site].needs { needs.has(parcel) })
      and every parcel in ground.sites[site].bars { bars.has(parcel) }
  }

  claim meets(land, needs, bars) == ground.allows(land, chosen)

  prove every site in chosen {
    meets(land, ground.sites[site].needs, ground.sites[site].bars)
      == allows_point(ground.area, land, ground.sites[site].point)
  } by {
    lists_decide(ground, ground.sites[site], land)
  }
}
