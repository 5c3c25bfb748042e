// A finished sea, which never changes, and the code that carries it in a link.
import bytes
import codec { base64_url_safe }
import ./draft { Draft, is_won_by }
import ./packed { Packed }
import ./voyage { Level }

pub type OwnSea { pub readonly draft: Draft }
  // It can be won in par.
  claim is_won_by(@draft.level(), @draft.solution) returns _
  claim is_won_by(@draft.level(), @draft.solution)

// A sea that's saved is checked again as it's read.
pub OwnSea is StandIn {
  fn stand_in(self) -> Packed { Packed(@draft) }

  fn from_stand_in(take packed: Packed) -> OwnSea? { OwnSea.of(try packed.unpack()) }
}

// Returns none unless the draft's solution wins at exactly its last cast.
pub fn OwnSea.of(draft: Draft) -> OwnSea? {
  claim (result is not none) == is_won_by(draft.level(), draft.solution)
  claim if result is some(sea) { sea.draft == draft }

  if is_won_by(draft.level(), draft.solution) { OwnSea { draft } } else { none }
}

pub fn OwnSea.level(self) -> Level { @draft.level() }

pub fn OwnSea.code(self) -> Text {
  codec.base64_with(bytes.encode(Packed(@draft)), base64_url_safe)
}

pub type BadLink = cut_short | unchartable | unsolved

pub table explain_bad_link(fault: BadLink) -> Str {
  :cut_short   => "That link can't be opened, since it's cut short or damaged."
  :unchartable => "That link can't be opened, since its sea couldn't have been charted."
  :unsolved    => "That link can't be opened, since its solution doesn't win at its last cast."
}

pub fn OwnSea.from_code(code: Str) -> OwnSea {
  written = codec.from_base64_exact(code, base64_url_safe) else fail BadLink.cut_short
  packed = bytes.try_decode<Packed>(written) else fail BadLink.cut_short
  draft = packed.unpack() else fail BadLink.unchartable
  OwnSea.of(draft) else fail BadLink.unsolved
}

// A link gives exactly the sea that it was made from.
pub proof fn code_reads_back(sea: OwnSea) {
  claim if sea.code() returns code { OwnSea.from_code(code) returns back and back == sea }
}
