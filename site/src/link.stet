// A whole project, as text that can go in an address.
import codec
import json
import ./project { Project }

pub fn pack(shared: Project) -> Text {
  claim unpack(result) == shared

  // There's nothing in it for a browser to escape.
  claim every byte in result.bytes { byte is 'a'..='z' | 'A'..='Z' | '0'..='9' | '-' | '_' }

  proof codec.base64_round_trip(json.encode(shared), codec.base64_url_safe)
  codec.base64_url(json.encode(shared))
}

pub fn unpack(text: Str) -> Project? {
  bytes = try codec.from_base64_exact(text, codec.base64_url_safe)
  json.try_decode<Project>(try bytes.utf8())
}
