// Keeps hotels and roles apart. This file admits a caller to a hotel. Its parts say who is calling,
// which rows they then reach, and how a hotel's staff changes. They're all one module, so that no
// other can make a Member, or reach a table in another way (package.stet).
part access/sign_in, access/tables, access/staff

import error
import json { Json }
import keys
import sql { Row }
import server/auth
import server/db { Tx }
import server/http { SignedIn, Staff }
import server/owned
import server/row_ids { Id }
import server/tables { Admits, OfTenant }
import server/verbs
import ./plans { row_by_row }

// ## Roles at a hotel
// A handler whose first parameter is a Member, a Manager or an Owner runs only for such a person at
// the hotel in its path. Anyone who doesn't work there gets 404.

// In order of rank. Each may do all that those before it may.
pub type Role = clerk | manager | owner
pub Role is Json
pub Role is Row

pub data AtHotel { hotel: Text }

// Fails with 404 if they have no role there. In a change, `lock` holds the hotel until the commit.
fn look_up(user: SignedIn<Text>, hotel: Str, edit tx: Tx, lock: Bool) -> Member {
  (tenant, membership) = Members.admit_in(edit tx, user.owner(), hotel, lock)
  Member { tenant, account: user.id, role: membership.role }
}

fn admit_as(
  least: Role,
  user: SignedIn<Text>,
  hotel: Str,
  edit tx: Tx,
  lock: Bool = true,
) -> Member {
  claim before look_up(who, at, _, locks) { who.id == user.id and at == hotel and locks == lock }
  claim if succeeds { last look_up returned found and identical(found, result) }

  // Only a role that's too low is refused.
  claim every look_up(_, _, _, _) returned found {
    succeeds == match found.role {
      :clerk => least is :clerk
      :manager => least is not :owner
      :owner => true
    }
  }

  member = look_up(user, hotel, edit tx, lock)
  if Int(member.role) < Int(least) { fail error.forbidden() }
  member
}

pub check Member { tenant: owned.Tenant, account: Text, role: Role }

pub Member is verbs.Caller<Text> {
  checks = ["member"]
  fn admit(take by: SignedIn<Text>, given: AtHotel, edit tx: Tx) -> Member {
    admit_as(:clerk, by, given.hotel, edit tx)
  }
}

pub check Manager { pub readonly member: Member }

pub Manager is verbs.Caller<Text> {
  checks = ["member", "manager"]
  fn admit(take by: SignedIn<Text>, given: AtHotel, edit tx: Tx) -> Manager {
    claim if succeeds { result.member.role is not :clerk }

    Manager { member: admit_as(:manager, by, given.hotel, edit tx) }
  }
}

pub check Owner { member: Member }

pub Owner is verbs.Caller<Text> {
  checks = ["member", "manager", "owner"]
  fn admit(take by: SignedIn<Text>, given: AtHotel, edit tx: Tx) -> Owner {
    claim if succeeds { result.member.role is :owner }

    Owner { member: admit_as(:owner, by, given.hotel, edit tx) }
  }
}

// For a route whose path names no hotel.
pub fn manager_at(user: SignedIn<Text>, hotel: Id<Hotels>, edit tx: Tx) -> Manager {
  claim if succeeds { result.member.role is not :clerk }

  Manager { member: admit_as(:manager, user, hotel.value, edit tx) }
}

// ## Two hotels at once

// For a change that involves a second hotel. Neither can be locked until both are known, so this
// reaches no rows until `lock_with` has admitted them again.
pub check UnlockedOwner { user: SignedIn<Text>, pub readonly hotel: Text }

pub UnlockedOwner is verbs.Caller<Text> {
  checks = ["member", "manager", "owner"]
  fn admit(take by: SignedIn<Text>, given: AtHotel, edit tx: Tx) -> UnlockedOwner {
    _ = admit_as(:owner, by, given.hotel, edit tx, lock: false)
    UnlockedOwner { user: by, hotel: given.hotel }
  }
}

// Admits them as an owner of the path's hotel and of the other, and returns those in that order.
pub fn UnlockedOwner.lock_with(self, edit tx: Tx, other: Str) -> (Owner, Owner) {
  claim if succeeds {
    result.0.member.role is :owner and result.1.member.role is :owner
  }

  // Each is what was found for this user at the right hotel, under its lock.
  claim before admit_as(_, who, _, _, lock) { who.id == @user.id and lock }
  claim if succeeds {
    any admit_as(_, _, at, _, _) returned found {
      at == @hotel and identical(found, result.0.member)
    }
  }

  claim if succeeds {
    any admit_as(_, _, at, _, _) returned found {
      at == other and identical(found, result.1.member)
    }
  }

  // The lower id is locked first, so that changes in opposite directions can't deadlock.
  if other < @hotel { _ = admit_as(:owner, @user, other, edit tx) }
  here = Owner { member: admit_as(:owner, @user, @hotel, edit tx) }
  (here, Owner { member: admit_as(:owner, @user, other, edit tx) })
}
