// Knows which member each account belongs to.
import ./ballots { Member }
import ./names { Names }
import ./poll { Named, account_key, names_of }

spec fn has_account(member: Named, key: Text) -> Bool {
  account_key(member.name) == key
    or any other in member.other_accounts { account_key(other) == key }
}

// A listed account belongs to a member whom it's listed for, and any other to one of its own name.
// Plain nicknames have no part in it.
pub spec fn is_owner(listed: [Named], member: Member, key: Text) -> Bool {
  if any named in listed { has_account(named, key) } {
    any named in listed { named.name == member and has_account(named, key) }
  } else {
    account_key(member) == key
  }
}

// The members who are listed or have posted so far. Later arrivals are left out, so that a second
// Dave can't make an earlier "same as Dave" ambiguous.
pub type Roll { by_account: Map<Text, Member>, pub readonly names: Names }

pub spec fn Roll.is_sound(self, listed: [Named]) -> Bool {
  (every key, member in @by_account { is_owner(listed, member, key) }) and every key: Text {
    @by_account.has(key) or not any named in listed { has_account(named, key) }
  }
}

pub fn Roll.new(listed: [Named]) -> Roll {
  claim result.is_sound(listed)

  var by_account = Map<Text, Member>()
  for member in listed {
    spec earlier = by_account
    accounts = member.accounts()
    for done, account in accounts {
      invariant every key, owner in by_account { is_owner(listed, owner, key) }
      invariant every key, _ in earlier { by_account.has(key) }
      invariant every each in accounts[..done] { by_account.has(account_key(each)) }

      by_account[account_key(account)] = member.name
    }
  }

  Roll { by_account, names: names_of(listed) }
}

pub fn Roll.owner(self, account: Str) -> Member? { @by_account.get(account_key(account)) }

// Returns the member who posts under this name, who is added if they're new.
pub fn Roll.admit(edit self, author: Str) -> Member {
  key = account_key(author)
  if @by_account.get(key) is some(member) { return member }
  @by_account[key] = author
  @names.add(author, author)
  author
}
