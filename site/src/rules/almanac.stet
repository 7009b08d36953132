// The puzzles that come with the game, in the order that they teach it.
import ./level { Level }

pub const levels: List<Level> = [
  Level {
    chapter: :first_bells,
    title: "A little doubt",
    brief: "Ada knows that someone has blue eyes, and sees only brown. So she would work out her own, and ring her bell, on the first evening. Plant a hedge to make her wait until the second.",
    hint: "Hide Bo from Ada. Then, for all she knows, the blue eyes could be Bo’s.",
    lesson: "If only Bo had blue eyes, Bo would have rung at once. Ada needed one silent evening to rule that out.",
    population: 3,
    blue: "A",
    answer: "AB",
  },
  Level {
    chapter: :first_bells,
    title: "Left in the dark",
    brief: "Ada and Bo both have blue eyes, and would ring together. Keep Ada from ever finding out.",
    hint: "Ada learns from what Bo does. What if nothing that Bo does depends on her eyes?",
    lesson: "Bo can’t see Ada, so Bo’s bell tells her nothing. To keep someone guessing, hide them from anyone who has blue eyes.",
    population: 3,
    blue: "AB",
    answer: "BA",
  },
  Level {
    chapter: :first_bells,
    title: "Slow news",
    brief: "Ada and Cy would ring on the second evening. Put them both off by a day, with one hedge.",
    hint: "Dot must never know, so Dot is the one to hide.",
    lesson: "Everyone knows where the hedges are, so one islander’s doubt makes all the others wait too.",
    population: 4,
    blue: "AC",
    answer: "AD",
  },
  Level {
    chapter: :first_bells,
    title: "The quiet island",
    brief: "The neighbors have complained. See to it that no bell ever rings.",
    hint: "Find two islanders who could wait for each other forever.",
    lesson: "When hedges lead from a blue-eyed islander into a loop, everyone waits for someone else to go first.",
    population: 4,
    blue: "BD",
    answer: "BD DB",
  },
  Level {
    chapter: :first_bells,
    title: "Full choir",
    brief: "Five islanders, three with blue eyes. Use all that you’ve learned.",
    hint: "Two people must never know. Hide each of them from someone who rings on the fourth evening.",
    lesson: "Three with blue eyes, and one more who’s hidden from them, make four. It’s no accident that the first bell came on evening 4.",
    population: 5,
    blue: "ACD",
    answer: "AC DE",
  },
  Level {
    chapter: :stony_ground,
    title: "Round the rocks",
    brief: "Nothing grows on rocks, and there are some just where you’d want to hide Cy from Ada.",
    hint: "Ada wonders what Bo would do. So what Bo can’t see matters to her too.",
    lesson: "Doubt travels along a chain: Ada wonders about Bo, who would wonder about Cy.",
    population: 4,
    blue: "A",
    answer: "AB BC",
    rocks: "AC",
  },
  Level {
    chapter: :stony_ground,
    title: "Old growth",
    brief: "The dark yews were here before you, and can’t be cut. Let them do most of the work.",
    hint: "The yews already make a chain. Join Ada to the start of it.",
    lesson: "One hedge brought in a whole chain, and each person on it cost one more evening.",
    population: 5,
    blue: "A",
    answer: "AC",
    yews: "CD DE",
  },
  Level {
    chapter: :stony_ground,
    title: "The long way round",
    brief: "Only Cy and Dot may ring, and the direct ways are all stony.",
    hint: "Cy’s doubt can only reach Ada by way of Bo.",
    population: 5,
    blue: "AC",
    answer: "BA CB CE",
    rocks: "AE BE CA EA EB",
  },
  Level {
    chapter: :stony_ground,
    title: "Red herrings",
    brief: "Three old yews stand on the green, but not all of them matter.",
    hint: "A hedge matters only if a chain from blue eyes reaches it. Dot and Eli still have to be hidden.",
    population: 6,
    blue: "AC",
    answer: "CD DE",
    yews: "BA CA FD",
    rocks: "AD AE CE",
  },
  Level {
    chapter: :stony_ground,
    title: "The last bell",
    brief: "Five silent evenings, and then Eli rings alone.",
    hint: "Every chain has to start at Eli. Begin with Bo, and leave Ada for last.",
    population: 6,
    blue: "BDE",
    answer: "BF EB FA",
    yews: "AD BC CD",
    rocks: "BA CA CF EA EF",
  },
  Level {
    chapter: :two_rumors,
    title: "Hearsay",
    brief: "You’ve heard two rumors about who has blue eyes. One set of hedges has to work for both.",
    hint: "Start with the second rumor, where only Bo has blue eyes. What you add for the first mustn’t disturb it.",
    lesson: "A hedge does nothing until a chain from blue eyes reaches it, so it can serve one rumor and spare another.",
    population: 4,
    blue: "BD B",
    answer: "BC DA",
  },
  Level {
    chapter: :two_rumors,
    title: "Double duty",
    brief: "Three hedges are enough, if one of them works for both rumors.",
    hint: "Dot is in the dark in both rumors, and only Bo has blue eyes in both.",
    population: 5,
    blue: "ABE BC",
    answer: "BD CB EA",
  },
  Level {
    chapter: :two_rumors,
    title: "All or nothing",
    brief: "If the first rumor is true, there should be bells. If the second is, there should be none.",
    hint: "You need a loop that Bo’s chain reaches and Cy’s doesn’t.",
    population: 5,
    blue: "C BD",
    answer: "BE CD EB",
    rocks: "AB",
  },
  Level {
    chapter: :two_rumors,
    title: "Early and late",
    brief: "The bells should be over by the third evening in one rumor, and not yet begun in the other.",
    hint: "In the first rumor Eli’s chain stops at Cy, so Cy has to see everyone.",
    population: 6,
    blue: "E AC",
    answer: "AB AD EC",
    yews: "FC",
    rocks: "BD DB",
  },
  Level {
    chapter: :two_rumors,
    title: "Changing places",
    brief: "The same two evenings in both rumors, but with different ringers.",
    hint: "Only Cy has blue eyes in both rumors, and only Eli is in the dark in both.",
    population: 6,
    blue: "CDF ABC",
    answer: "AB AC CE DF",
    yews: "DE",
    rocks: "AE BC BE",
  },
  Level {
    chapter: :three_rumors,
    title: "Gossip",
    brief: "Now there are three rumors. Each one tells you something about the hedges.",
    hint: "Begin with the two rumors that have just one pair of blue eyes.",
    population: 5,
    blue: "ADE D C",
    answer: "CA DA EB",
  },
  Level {
    chapter: :three_rumors,
    title: "Cross-examination",
    brief: "No rocks and no yews: just three schedules that have to agree.",
    hint: "Ada is in the dark in the first two rumors, but not the third. So she can’t be hidden from Eli.",
    population: 5,
    blue: "ACE BC D",
    answer: "BC BE CA DE",
  },
  Level {
    chapter: :three_rumors,
    title: "Open ground",
    brief: "Thirty places to plant, and only four that you need.",
    hint: "Fay is in the dark in the first two rumors, but not the third, in which Eli has blue eyes.",
    population: 6,
    blue: "ACD DE BEF",
    answer: "AE BA CA DF",
  },
  Level {
    chapter: :three_rumors,
    title: "A vow of silence",
    brief: "One of these rumors has to silence the whole island.",
    hint: "Only Ada and Fay are outside the chains of both the other rumors.",
    population: 6,
    blue: "AD CD CDE",
    answer: "AF CB EC FA",
    yews: "AC",
    rocks: "DB",
  },
  Level {
    chapter: :three_rumors,
    title: "The grand peal",
    brief: "Six islanders, three rumors and five hedges. This is the head gardener’s exam.",
    hint: "Work from the first rumor, in which only Ada is in the dark. In the last, every chain starts at Bo.",
    population: 6,
    blue: "AEF ACD BCD",
    answer: "BC CD CE DA FA",
    yews: "BF",
    rocks: "CA DE EA",
  },
]
