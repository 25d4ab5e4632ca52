// The file catalog, which says which files still exist and which blocks they contain.
import error
import json { Json }
import tasks
import web
import ./block_lists
import ./outputs { Listing, Name }
import ./services

const names_per_call = 100
const calls_at_once = 4

pub type Catalog { api: web.Client }

data Question is Json { names: List<Text> }
type Status = available | unavailable | unknown
Status is Json

pub fn at(url: Url, auth: web.Auth? = none) -> Catalog {
  Catalog { api: services.client(url, auth) }
}

// Returns a listing for each name, in the same order, or fails.
pub fn Catalog.look_up(self, names: [Name]) -> List<Listing> {
  batches = names.chunks(names_per_call).list()
  tasks.map(batches, max_tasks: calls_at_once, batch => @look_up_batch(batch)).join([])
}

fn Catalog.look_up_batch(self, names: [Name]) -> List<Listing> {
  question = json.encode(Question { names: names.map(name => name) })
  call = web.Request { ..services.read_request(), method: "POST", body: :json(question) }
  read_answer(@api.request("/files/lookup", call).json().root(), names)
}

// The catalog has to answer for every name, even one that it doesn't know. If silence meant
// "unknown", an answer that was cut short would send finished blocks to be run again.
fn read_answer(answer: json.Node, names: [Name]) -> List<Listing> {
  var listings = Map<Text, Listing>()
  for file in answer.at("files").items() {
    name = file.at("name").text()
    listing = read_listing(file) catch e { fail error.other("its entry for {name} is wrong: {e}") }
    if listings.put(name, listing) is not none { fail error.other("it lists {name} twice") }
  }

  names.map(name => listings.get(name) else fail error.other("it didn't answer for {name}"))
}

fn read_listing(file: json.Node) -> Listing {
  match file.at("status").decode<Status>() {
    :available => :available(block_lists.read(file.at("blocks")))
    :unavailable => :unavailable
    :unknown => :unknown
  }
}
