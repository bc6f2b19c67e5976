// Why a list leads to the new catalog: each change fits the old one, and no two share a code.
part of promises

spec fn fits(portal: Portal, change: Change) -> Bool {
  (if change.prior() is some(prior) { portal.get(prior.code)?.price == prior.price })
    and if change.product() is some(product) {
      change.prior()?.code == product.code or portal.get(product.code) is none
    }
}

spec fn is_sum(portal: Portal, list: [Change], after: Portal) -> Bool {
  every code: Text {
    (after.get(code) == portal.get(code) or list.any(change => is_change_to(change, code)))
      and every change in list {
        if is_change_to(change, code) { after.get(code) == offer_at(change.product(), code) }
      }
  }
}

proof fn replay_in_any_order(portal: Portal, list: [Change]) {
  require has_no_code_twice(list), every change in list { fits(portal, change) }

  claim replayed(portal, list) is some(after) and is_sum(portal, list, after)

  if list.last() is some(last) {
    earlier = list[..list.size - 1]
    replay_in_any_order(portal, earlier)
    if replayed(portal, earlier) is some(midway) {
      prove every code: Text {
        if is_change_to(last, code) { midway.get(code) == portal.get(code) }
      }
    }
  }
}

// Under a finding's codes, the portal has its old product and nothing else.
proof fn portal_has_prior(sides: Sides, portal: Portal, finding: Finding) {
  require sides.is_due(finding), shows(portal, sides.accepted)

  claim every code: Text {
    if is_about(finding, code) { portal.get(code) == offer_at(finding.before(), code) }
  }

  prove every code: Text {
    if portal.get(code) is some(offer) {
      sides.accepted.any(entry => entry.product == Product { code, offer })
    }
  } by {
    if portal.get(code) is some(offer) { is_shown(portal, sides.accepted, Product { code, offer }) }
  }
}

proof fn is_shown(portal: Portal, catalog: [Entry], product: Product) {
  require shows(portal, catalog), portal.get(product.code) == product.offer

  claim catalog.any(entry => entry.product == product)
}

spec fn offer_at(product: Product?, code: Text) -> Offer? {
  if product is some(own) and own.code == code { own.offer } else { none }
}

proof fn changes_fit(compared: Compared, portal: Portal) {
  require compared.is_right(), shows(portal, compared.sides.accepted)

  claim every change in compared.list { fits(portal, change) }

  prove every finding in compared.found {
    if compared.change(finding) is some(change) { fits(portal, change) }
  } by {
    portal_has_prior(compared.sides, portal, finding)
  }
}

// Under a finding's codes, the portal ends up with its new product and nothing else.
proof fn portal_gets_product(
  compared: Compared,
  portal: Portal,
  after: Portal,
  finding: Finding,
  code: Text,
) {
  require compared.is_right(),
    shows(portal, compared.sides.accepted),
    is_sum(portal, compared.list, after)
  require compared.found.has(finding), is_about(finding, code)

  claim after.get(code) == offer_at(compared.after(finding)?.product, code)

  portal_has_prior(compared.sides, portal, finding)
  prove every other in compared.found {
    if compared.change(other) is some(change) and is_change_to(change, code) { other == finding }
  } by {
    one_finding_for_a_code(compared.sides, other, finding, code)
  }
}

proof fn sum_is_catalog(compared: Compared, portal: Portal, after: Portal) {
  require compared.is_right(),
    shows(portal, compared.sides.accepted),
    is_sum(portal, compared.list, after)

  claim shows(after, compared.entries)

  prove every product: Product {
    (after.get(product.code) == product.offer)
      == compared.entries.any(entry => entry.product == product)
  } by {
    sum_has_product(compared, portal, after, product)
  }
}

proof fn sum_has_product(compared: Compared, portal: Portal, after: Portal, product: Product) {
  require compared.is_right(),
    shows(portal, compared.sides.accepted),
    is_sum(portal, compared.list, after)

  claim (after.get(product.code) == product.offer)
    == compared.entries.any(entry => entry.product == product)

  members(compared)
  prove every other in compared.found {
    is_about(other, product.code)
      or (compared.after(other)?.product != product
        and not (compared.change(other) is some(change) and is_change_to(change, product.code)))
  }

  if compared.found.first_where(each => is_about(each, product.code)) is some(finding) {
    portal_gets_product(compared, portal, after, finding, product.code)
    prove every other in compared.found {
      other == finding or not is_about(other, product.code)
    } by {
      one_finding_for_a_code(compared.sides, other, finding, product.code)
    }
  } else {
    prove every entry in compared.sides.accepted { entry.product != product } by {
      entry_is_seen(compared, entry)
    }
  }
}
