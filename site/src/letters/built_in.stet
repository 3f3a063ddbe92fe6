// Letters that come with the page, for someone whose friends haven't written yet. The mailbag lists
// them above those from friends.
import ./letter { Letter }

pub const built_in_letters: List<Letter> = [
  Letter {
    note: "The spare key is under the third flowerpot. The cat will tell you he hasn’t been fed. He has.",
    sender: "Aunt Bea",
    paper: :garden,
    level: :gentle,
    seed: 4,
  },
  Letter {
    note: "Arrived safely. My suitcase went on to Lisbon, and I hear it is having a wonderful time.",
    sender: "Theo",
    paper: :airmail,
    level: :gentle,
    seed: 2,
  },
  Letter {
    note: "A ship flashed “good night” at me on Tuesday. I have thought of little else since.",
    sender: "the lighthouse keeper",
    paper: :seaside,
    level: :tricky,
    seed: 4,
  },
  Letter {
    note: "I found a new comet and named it after you. It is very bright, and it turns up late.",
    sender: "Dr. Okafor",
    paper: :night,
    level: :tricky,
    seed: 7,
  },
  Letter {
    note: "Your tomatoes have climbed over my fence again. I am holding them hostage. Bring bread and basil at seven.",
    sender: "next door",
    paper: :garden,
    level: :tangled,
    seed: 14,
  },
  Letter {
    note: "I have written this eleven times and shredded every one. If you went to the trouble of mending it, then yes, I love you too.",
    sender: "you know who",
    paper: :night,
    level: :fiendish,
    seed: 1,
  },
]
