// Approved synonyms are the wordings of one tag.
//
// The tag is shown under its commonest wording. It's counted under the number of the one that was
// used first, so that ties in the queue fall as they would if every author had typed the same.
import ./archive { Archive, Story, Tag }
import ./links { Link }
import ./synonyms { SynonymGroups }
import ./usage { Usage, is_commoner }
import ./walks { are_synonyms }

pub type Wordings {
  pub readonly usage: Usage,
  pub readonly groups: SynonymGroups,
  by_group: Map<Tag, List<Tag>>,  // Those in the stories, commonest first, if a tag has synonyms.
}
  claim @groups.by_tag.size == @usage.authors.size
  claim every group, all in @by_group { all == in_stories(@usage, @groups, group) }
  claim every wording in @usage.commonest_first {
    @by_group.has(@groups.by_tag[wording]) or is_alone(@groups, wording)
  }

spec fn in_stories(usage: Usage, groups: SynonymGroups, group: Tag) -> List<Tag> {
  usage.commonest_first.filter(wording => groups.by_tag.get(wording) == group)
}

spec fn is_alone(groups: SynonymGroups, wording: Tag) -> Bool {
  every other, group in groups.by_tag { group != groups.by_tag.get(wording) or other == wording }
}

pub fn Wordings.new(groups: SynonymGroups, take usage: Usage) -> Wordings {
  require groups.by_tag.size == usage.authors.size
  claim identical(result.groups, groups) and identical(result.usage, old usage)

  var shared = Set<Tag>()
  for wording, group in groups.by_tag {
    invariant every earlier in 0..wording {
      groups.by_tag[earlier] == earlier or shared.has(groups.by_tag[earlier])
    }

    if group != wording { shared.add(group) }
  }

  var by_group = Map<Tag, List<Tag>>()
  for done, wording in usage.commonest_first {
    invariant every group in shared {
      (by_group.get(group) else [])
        == usage.commonest_first[..done].filter(each => groups.by_tag.get(each) == group)
    }

    invariant every group, _ in by_group { shared.has(group) }
    invariant every each in usage.commonest_first[..done] {
      by_group.has(groups.by_tag[each]) or not shared.has(groups.by_tag[each])
    }

    group = groups.by_tag[wording]
    if shared.has(group) { by_group.get_or_insert(group, []).push(wording) }
  }

  Wordings { usage, groups, by_group }
}

// Whether these are the same stories, with each tag's group in place of any of its wordings.
pub spec fn Wordings.are_merged(self, typed: [Story], merged: [Story]) -> Bool {
  merged.size == typed.size and every at, story in typed { @is_merged(story, merged[at]) }
}

spec fn Wordings.is_merged(self, typed: Story, merged: Story) -> Bool {
  merged.id == typed.id
    and merged.fandom == typed.fandom
    and merged.author == typed.author
    and (every wording in typed.tags {
      wording < @groups.by_tag.size and merged.tags.has(@groups.by_tag[wording])
    })
    and (every tag in merged.tags {
      any wording in typed.tags { @groups.by_tag.get(wording) == tag }
    })
}

// A merged story has a tag just if it had any of its wordings, through any chain of approvals.
pub proof fn any_wording_counts(wordings: Wordings, typed: Story, merged: Story, tag: Tag) {
  require wordings.is_merged(typed, merged), tag < wordings.groups.by_tag.size
  claim merged.tags.has(wordings.groups.by_tag[tag])
    == any wording in typed.tags { are_synonyms(wordings.groups.links, wording, tag) }
}

// A tag that a merged story has is counted under its own number.
pub proof fn is_counted_as_itself(wordings: Wordings, typed: [Story], merged: [Story], link: Link) {
  require wordings.are_merged(typed, merged)
  require any story in merged { story.tags.has(link.tag) and story.tags.has(link.other) }
  claim wordings.groups.between(link) == link
}

// Returns the archive with approved synonyms as one tag. It's taken, since a copy would be large.
pub fn Wordings.merge(self, take typed: Archive) -> Archive {
  claim @are_merged((old typed).stories, result.stories)
  claim identical(result.tags, (old typed).tags)

  var merged = typed
  for at in 0..merged.stories.size { @merge_one(edit merged.stories[at]) }
  merged
}

fn Wordings.merge_one(self, edit story: Story) {
  claim @is_merged(old story, story)

  for edit tag in story.tags { tag = @groups.by_tag[tag] }
  story.tags.sort()
  story.tags.dedup()
}

// Returns the link between the same tags, under their commonest wordings.
pub fn Wordings.as_shown(self, link: Link) -> Link {
  claim @groups.between(result) == @groups.between(link)
  claim @is_commonest(result.tag) and @is_commonest(result.other)

  Link { ..link, tag: @commonest(link.tag), other: @commonest(link.other) }
}

// Whether it's commoner than each of its approved synonyms that's in the stories.
pub spec fn Wordings.is_commonest(self, wording: Tag) -> Bool {
  every other in @usage.commonest_first {
    other == wording
      or not are_synonyms(@groups.links, wording, other)
      or is_commoner(@usage.authors, wording, other)
  }
}

// Whether one of the stories' tags is shown under this wording.
pub spec fn Wordings.is_shown(self, wording: Tag) -> Bool {
  @usage.commonest_first.has(wording) and @is_commonest(wording)
}

pub fn Wordings.shows(self, wording: Tag) -> Bool {
  claim result == @is_shown(wording)

  @usage.authors[wording] > 0 and @commonest(wording) == wording
}

fn Wordings.commonest(self, tag: Tag) -> Tag {
  claim result < @groups.by_tag.size and @groups.by_tag[result] == @groups.by_tag[tag]
  claim @is_commonest(result)

  if @by_group.get(@groups.by_tag[tag]) is some(all) { all[0] } else { tag }
}

// Returns up to `limit` of the tag's wordings besides the one that it's shown under.
pub fn Wordings.others(self, tag: Tag, limit: Int) -> [Tag] {
  all = @by_group.get(@groups.by_tag[tag]) else return []
  all[1..].first_items(limit)
}
