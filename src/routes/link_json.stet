// Links and changes as volunteers send them and are shown them.
import error
import json { Json }
import ../changes { Change, Note }
import ../links { Link, Links, Relation, Status }
import ../tags { Tag, Wording }

pub type Kind = synonym | broader | meaning
pub data LinkInput is Json { kind: Kind, tag: Wording, target: Wording, source: Wording? }

pub fn LinkInput.link(self) -> Link {
  relation: Relation = match (@kind, @source) {
    (:synonym, none) => :synonym
    (:broader, none) => :broader
    (:meaning, some(source)) => :meaning(Tag(source))
    (:meaning, none) => fail error.bad_request("A meaning needs a source.")
    (_, some(_)) => fail error.bad_request("Only a meaning has a source.")
  }

  link = Link { tag: Tag(@tag), relation, target: Tag(@target) }
  error.check(link.tag.key != link.target.key, "The tag and the target are the same.")
  link
}

pub data LinkView is Json {
  id: Text,
  kind: Kind,
  tag: Text,
  target: Text,
  source: Text?,
  status: Status,
}

pub fn LinkView.new(id: Str, link: Link) -> LinkView {
  kind: Kind = match link.relation {
    :synonym => :synonym
    :broader => :broader
    :meaning(_) => :meaning
  }

  LinkView {
    id,
    kind,
    tag: link.tag.wording,
    target: link.target.wording,
    source: link.source()?.wording,
    status: link.status,
  }
}

pub data ChangeInput is Json { note: Note, apply: List<LinkInput> = [], undo: List<Text> = [] }

pub data ChangeView is Json {
  id: Text,
  note: Text,
  status: Status,
  apply: List<LinkView>,
  undo: List<LinkView>,
}

pub fn ChangeView.new(links: Links, id: Str, change: Change) -> ChangeView {
  ChangeView {
    id,
    note: change.note,
    status: change.status,
    apply: change.apply.map(link_id => LinkView(link_id, changes.link_in(links, link_id))),
    undo: change.undo.map(link_id => LinkView(link_id, changes.link_in(links, link_id))),
  }
}
