part of blame

pub proof fn suspects_agree(lineup: Lineup, place: Int, used: SkillPoints, skills: Map<Id, Skill>) {
  require lineup.is_of(skills), lineup.has_suspect_at(place, used)
  claim lineup.ids.get(place) is some(id) and is_suspect(id, used, skills)
}
