// Steps that the scripts share, to start and call the built server.
import exec
import json { Json }
import settings
import system
import web

pub const operator_token: Literal = "olga-0123456789abcdef"

pub data Made is Json { id: Text }
pub data Account is Json { id: Text, token: Text }

// Starts the server, and waits until it says that it's ready. `memory` is its limit, such as "64M".
pub fn start(memory: system.Setting) -> exec.Child {
  program = settings.program("PROGRAM") else panic("PROGRAM isn't set")
  options = exec.Start {
    output: :pipe,
    overrides: exec.any_environment(),
    settings: [
      exec.EnvVar { name: "OPERATOR_TOKENS", value: "olga:{operator_token}" },
      exec.EnvVar { name: "STET_MEMORY", value: memory },
    ],
  }

  :started(server) = exec.start(program, options) else panic("the server didn't start")
  if Exec.stream(server, :output)?.next() is none { panic("the server didn't start") }
  server
}

pub fn client(token: Str) -> web.Client {
  url = settings.url("URL") else panic("URL isn't set")
  web.Client { site: web.site(url), auth: web.bearer_from_secret(copy token, url) }
}

pub fn terms(holder: Account, prefix: Str, max_length: Int) -> Text {
  json.object()
    .put("holder", holder.id)
    .put("prefix", prefix)
    .put("max_length", max_length)
    .finish()
}
