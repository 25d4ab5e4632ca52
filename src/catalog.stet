// The file catalog, which says which files still exist and which blocks they contain.
import error
import json { Json }
import tasks
import web
import ./block_lists
import ./outputs { Listing, Name }
import ./rate_limits { ActivityTracker, ServerActivity }
import ./services

const names_per_call = 100
const calls_at_once = 4

pub type Catalog { api: web.Client }

pub data Answer { name: Name, listing: Listing }

data Question is Json { names: List<Text> }
type Status = available | unavailable | unknown
Status is Json

pub fn at(url: Url, auth: web.Auth? = none) -> Catalog {
  Catalog { api: services.client(url, auth) }
}

// Returns the catalog's answer for each name, in the same order, or fails.
pub fn Catalog.look_up(self, names: [Name]) -> List<Answer> {
  claim if succeeds { result.map(answer => answer.name) == names }
  claim if succeeds {
    every answer in result { was_given(answer.name, answer.listing) }
  }

  batches = names.chunks(names_per_call).list()
  replies = with ServerActivity = ActivityTracker.new() {
    tasks.map(batches, max_tasks: calls_at_once, batch => @look_up_batch(batch))
  }

  // The batches make up the names, and each reply follows its batch.
  prove batches.flat_map(batch => batch) == names
  prove replies.flat_map(reply => reply).map(answer => answer.name)
    == batches.flat_map(batch => batch)
  replies.flatten()
}

// True if one of the catalog's replies said this of this file.
pub spec fn was_given(name: Name, listing: Listing) -> Bool {
  any Catalog.ask(_, _) returned reply { reply.get(name) == listing }
}

// The catalog has to answer for every name, even one that it doesn't know. If silence meant
// "unknown", an answer that was cut short would send finished blocks to be run again.
fn Catalog.look_up_batch(self, names: [Name]) -> List<Answer> {
  claim if succeeds { result.map(answer => answer.name) == names }
  claim if succeeds {
    every answer in result { was_given(answer.name, answer.listing) }
  }

  reply = @ask(names)
  names.map(name => Answer {
    name,
    listing: reply.get(name) else fail error.other("it didn't answer for {name}"),
  })
}

fn Catalog.ask(self, names: [Name]) -> Map<Text, Listing> {
  question = json.encode(Question { names: names.map(name => name) })
  call = web.Request { method: "POST", body: :json(question) }
  reply = services.fetch(@api, "/files/lookup", call)
  parsed = reply.json() catch e {
    // Any repeated key is refused. If it's a run's, this fails first, and names the file and the
    // run.
    if e.cause is :duplicate_name {
      _ = read_reply(block_lists.parse_with_repeats(reply.body).root())
    }

    fail e
  }

  read_reply(parsed.root())
}

fn read_reply(reply: json.Node) -> Map<Text, Listing> {
  var listings = Map<Text, Listing>()
  for file in reply.at("files").items() {
    name = file.at("name").text()
    listing = read_listing(file) catch e { fail error.other("its entry for {name} is wrong: {e}") }
    if listings.put(name, listing) is not none { fail error.other("it lists {name} twice") }
  }

  listings
}

fn read_listing(file: json.Node) -> Listing {
  match file.at("status").decode<Status>() {
    :available => :available(block_lists.read(file.at("blocks")))
    :unavailable => :unavailable
    :unknown => :unknown
  }
}
