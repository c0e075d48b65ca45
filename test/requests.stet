// The requests about bugs that the scripts share. Each has to succeed.
import json
import web
import ./running { call }

pub data Block is json.Json { step: Text, method: Text }

pub data Report is json.Json {
  id: Text,
  title: Text,
  blocks: List<Block>,
  failed_fix_of: Text? = none,
}

pub fn report(api: web.Client, bug: Report) -> json.Doc {
  call(api, "POST", "/bugs", json.encode(bug))
}

pub fn ship(api: web.Client, release: Str, bugs: List<Text>) {
  _ = call(api, "POST", "/releases/{release}/fixes", json.object().put("bugs", bugs).finish())
}
