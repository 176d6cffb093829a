// A lead is somewhere to ask questions. Every fact can be had from two of them.
import json { Json }
import ./facts { Question, Topic, Villager }
import ./fittings { Fitting }

pub type Lead = interview(Villager) | archive(Topic)
pub Lead is Json

pub fn leads_to(question: Question) -> [Lead; 2] {
  [:interview(question.villager), :archive(question.topic)]
}

pub fn Lead.covers(self, question: Question) -> Bool {
  match self {
    :interview(villager) => question.villager == villager
    :archive(topic) => question.topic == topic
  }
}

// The fitting that makes this lead's facts cheaper.
pub fn Lead.discounted_by(self) -> Fitting {
  match self {
    :interview(_) => :teapot
    :archive(_) => :ticket
  }
}

pub fn Lead.title(self) -> Text {
  match self {
    :interview(villager) => "Interview {villager.title}"
    :archive(topic) => "Visit the {topic.archive}"
  }
}
