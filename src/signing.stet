// Signatures, and the tally that turns them into a certificate. The cryptography is ideal: a
// signature's fields can't be written outside this module, so making one takes its signer's key.
import ./circle { ServerId, Term }

pub unique type Key { pub readonly server: ServerId }

pub fn Key.issue(server: ServerId) -> Key { Key { server } }

pub type Signature<T> { pub readonly signer: ServerId, pub readonly statement: T }

pub fn Key.sign<T>(self, take statement: T) -> Signature<T> {
  Signature { signer: @server, statement }
}

pub fn is_quorum(signers: Size, members: Size) -> Bool { 3 * signers > 2 * members }

// More than two thirds of the members are among the signers.
pub spec fn is_endorsed(members: [ServerId], signers: [ServerId]) -> Bool {
  3 * members.count(member => signers.has(member)) > 2 * members.size
}

// The members of one term who have signed one statement.
pub type Tally<T> {
  pub readonly term: Term,
  pub readonly statement: T,
  pub readonly signers: List<ServerId>,
}
  // Outsiders don't count, and nobody counts twice.
  claim every signer in @signers { @term.members.has(signer) }
  claim @signers.all_distinct(signer => signer)

pub fn Tally.new<T>(take term: Term, take statement: T) -> Tally<T> {
  claim result.term == term and identical(result.statement, statement) and result.signers.is_empty()

  Tally { term, statement, signers: [] }
}

// Counts the signature if it's a member's first on this very statement, and otherwise ignores it.
pub fn Tally.add<T: Equal>(edit self, signature: Signature<T>) {
  claim @term == old @term and identical(@statement, old @statement)
  claim if signature.statement == @statement
      and @term.members.has(signature.signer)
      and not (old @signers).has(signature.signer) {
    @signers == old @signers + [signature.signer]
  } else {
    @signers == old @signers
  }

  if signature.statement == @statement and @term.members.has(signature.signer) {
    @signers.push_unique(signature.signer)
  }
}

// Each signer's signature on this very statement was heard.
pub spec fn Tally.has_signatures<T>(self, was_heard: fn(Signature<T>) -> Bool) -> Bool {
  every signer in @signers { was_heard(Signature { signer, statement: @statement }) }
}

// A tally that's certified is the statement's certificate.
pub fn Tally.is_certified(self) -> Bool {
  claim if result { is_endorsed(@term.members, @signers) }

  // Nobody counts twice, even if the term lists them twice.
  claim if result { 3 * @signers.size > 2 * @term.members.size }

  // A quorum is always enough. Only a term that colluders made up can list a member twice.
  claim if @term.members.all_distinct(member => member) and is_endorsed(@term.members, @signers) {
    result
  }

  spec signed = @term.members.filter(member => @signers.has(member))
  proof pigeonhole(@signers, signer => signer, signed)
  prove if @term.members.all_distinct(member => member) { signed.size <= @signers.size } by {
    pigeonhole(signed, member => member, @signers)
  }

  is_quorum(@signers.size, @term.members.size)
}

// So a committee that isn't compromised can't certify two statements unless an honest member signs
// both.
pub proof fn quorums_share_an_honest_member(
  members: [ServerId],
  a: [ServerId],
  b: [ServerId],
  colluders: [ServerId],
) {
  require is_endorsed(members, a), is_endorsed(members, b)
  require 3 * members.count(member => colluders.has(member)) < members.size
  claim any member in members {
    a.has(member) and b.has(member) and not colluders.has(member)
  }

  prove every n in 0..=members.size {
    members[..n].count(member => a.has(member) and not colluders.has(member))
      >= members[..n].count(member => a.has(member))
        - members[..n].count(member => colluders.has(member))
  }

  counts_overlap(
    members,
    member => a.has(member) and not colluders.has(member),
    member => b.has(member),
  )
}

pub proof fn quorum_has_an_honest_signer(
  members: [ServerId],
  signers: [ServerId],
  is_colluder: fn(ServerId) -> Bool,
) {
  claim if is_endorsed(members, signers) and 3 * members.count(is_colluder) <= 2 * members.size {
    any signer in signers { not is_colluder(signer) }
  }
}
