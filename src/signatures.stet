// Simulated signatures. There's no cryptography: the fields of these types are private, so the only
// way to get a statement in someone's name is with their key.
import ./actions { PlayerId }
import ./committee { Committee, ValidatorId }

pub type Node = validator(ValidatorId) | player(PlayerId)

pub type SigningKey { pub readonly owner: Node }

pub fn issue_key(owner: Node) -> SigningKey { SigningKey { owner } }

// The statement is shared, so that sending it to everyone is cheap.
pub type Signed<T: Owned> { pub readonly signer: Node, pub readonly statement: Frozen<T> }

pub fn SigningKey.sign<T: Owned>(self, take statement: T) -> Signed<T> {
  claim result.signer == @owner and identical(result.statement.value, statement)

  Signed { signer: @owner, statement: Frozen.of(statement) }
}

// At most one signed statement from each validator.
pub type Roll<T: Owned> { statements: Map<ValidatorId, Frozen<T>> }

pub fn Roll.new<T: Owned>() -> Roll<T> {
  claim every validator: ValidatorId { result.get(validator) is none }

  Roll { statements: Map() }
}

pub fn Roll.size(self) -> Size { @statements.size }

pub fn Roll.get(self, validator: ValidatorId) -> read T? { (try @statements.get(validator)).value }

// Replaces the signer's earlier statement. A player's signature counts for nothing here.
pub fn Roll.put(edit self, signed: Signed<T>) {
  // A statement only ever stands in the name of the validator that signed it.
  claim every member: ValidatorId {
    if signed.signer == :validator(member) {
      @get(member) is some(statement) and identical(statement, signed.statement.value)
    } else {
      identical(@get(member), (old self).get(member))
    }
  }

  if signed.signer is :validator(validator) { @statements[validator] = signed.statement }
}

// One statement, and the validators who signed it.
pub type Certificate<T: Owned> {
  pub readonly statement: Frozen<T>,
  pub readonly signers: List<ValidatorId>,
}

// Returns a certificate if a quorum has signed this very statement.
pub fn Roll.certify<T: Equal + Copy + Owned>(
  self,
  committee: Committee,
  statement: T,
) -> Certificate<T>? {
  claim (result is not none)
    == (committee.members.count(member => @get(member) == statement) >= committee.quorum())

  // The certificate is for the statement that each of its signers signed, and others will accept
  // it.
  claim if result is some(certificate) {
    identical(certificate.statement.value, statement)
      and certificate.is_valid(committee)
      and every signer in certificate.signers { @get(signer) == statement }
  }

  signers = committee.members.filter(member => @get(member) == statement)
  if signers.size < committee.quorum() { return none }
  Certificate { statement: Frozen.of(statement), signers }
}

// Anyone can make a certificate for a smaller committee, so whoever receives one has to check it.
pub fn Certificate.is_valid(self, committee: Committee) -> Bool {
  committee.members.count(member => @signers.has(member)) >= committee.quorum()
}
