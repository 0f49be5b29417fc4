// A whole scene, as text that can go in an address.
import codec
import json
import ./lone_shot { LoneShot }
import ./scene { Scene }

pub fn pack(shared: Scene) -> Text {
  claim unpack(result) == shared

  // There's nothing in it for a browser to escape.
  claim every byte in result.bytes { byte is 'a'..='z' | 'A'..='Z' | '0'..='9' | '-' | '_' }

  proof codec.base64_round_trip(json.encode(shared), codec.base64_url_safe)
  codec.base64_url(json.encode(shared))
}

// A link from before there were scenes has one LoneShot.
pub fn unpack(text: Str) -> Scene? {
  bytes = try codec.from_base64_exact(text, codec.base64_url_safe)
  written = try bytes.utf8()
  json.try_decode<Scene>(written) else Scene.of(try json.try_decode<LoneShot>(written))
}
