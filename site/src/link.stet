// Carries the inputs in a link. They go after its "#", which a browser never sends to a server.
import codec
import json
import ./inputs { Inputs }

const prefix = "cluster="

pub type Linked = nothing | damaged | found(Inputs)

pub fn fragment_for(inputs: Inputs) -> Text { prefix + codec.base64_url(json.encode(inputs)) }

pub fn read_fragment(fragment: Str) -> Linked {
  encoded = fragment.strip_prefix(prefix) else return :nothing
  bytes = codec.from_base64(encoded) else return :damaged
  text = bytes.utf8() else return :damaged
  :found(json.try_decode<Inputs>(text) else return :damaged)
}
