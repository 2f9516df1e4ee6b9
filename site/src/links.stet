// Every address that the page reads or writes.
import browser
import router
import widgets/toasts
import ./registry
import ./rules/paper { Candidate, Paper }

pub type Link = challenge(Candidate) | sitting | transcript | practice(Paper, Candidate)

fn Link.address(self) -> Href {
  match self {
    :challenge(candidate) => "?finals={candidate}"
    :sitting => "?sitting=latest"
    :transcript => "?transcript=latest"
    :practice(paper, candidate) => "?paper={paper.name}&candidate={candidate}"
  }
}

// What the address asked for when the page opened. The page starts in practice, with this paper and
// candidate, and then goes on by the link if there is one.
pub data Arrival { paper: Paper?, candidate: Candidate?, onward: Link? }

// This is read before any task can change the address.
pub var arrival = read_address()

fn read_address() -> Arrival {
  onward = read_onward_link()
  Arrival {
    paper: Paper.from_name(router.query("paper") else ""),
    // Beside another link the candidate is ignored, since their diagram may be a secret one.
    candidate: if onward is none { read_candidate("candidate") } else { none },
    onward,
  }
}

// An address leads to just one place, which is the first of these that it names and that exists.
fn read_onward_link() -> Link? {
  if read_candidate("finals") is some(candidate) { return :challenge(candidate) }
  if router.query("sitting") is not none and registry.sitting is not none { return :sitting }
  if router.query("transcript") is not none and registry.latest_transcript is not none {
    return :transcript
  }

  none
}

fn read_candidate(parameter: Str) -> Candidate? {
  Candidate.of(try (try router.query(parameter)).to_int())
}

pub fn set_address(link: Link) { router.replace(link.address()) }

pub fn share(link: Link) {
  url = "{window.location.origin}{window.location.pathname}{link.address()}"
  if await Clipboard.write(url) {
    toasts.show("A link to this exam has been copied.", kind: :success)
  } else {
    toasts.show("Send them this link: {url}", duration: 30s)
  }
}
