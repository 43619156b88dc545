// Rubrics that a teacher can start from.
import ../share/rubric { Name, Quality, Rubric }

const levels: List<Name> = ["Beginning", "Developing", "Secure", "Excellent"]

pub const essay = Rubric {
  levels,
  qualities: [
    Quality {
      id: 1,
      name: "Argument",
      descriptions: [
        "Describes the topic without taking a position.",
        "Takes a position, but drifts away from it.",
        "Holds a clear position from start to end.",
        "Holds a precise position, and answers the best objection to it.",
      ],
    },
    Quality {
      id: 2,
      name: "Evidence",
      descriptions: [
        "Makes claims with nothing to back them up.",
        "Gives examples, but leaves them to speak for themselves.",
        "Backs each main point, and explains how.",
        "Picks the most telling evidence, and weighs its limits.",
      ],
    },
    Quality {
      id: 3,
      name: "Structure",
      descriptions: [
        "Ideas come in no clear order.",
        "Has paragraphs, but they could be shuffled.",
        "Each paragraph has one job, and leads to the next.",
        "The order itself builds the case.",
      ],
    },
    Quality {
      id: 4,
      name: "Style",
      descriptions: [
        "Mistakes get in the way of the meaning.",
        "Understandable, but wordy or vague.",
        "Clear sentences, with few mistakes.",
        "Exact, varied and a pleasure to read.",
      ],
    },
  ],
}

pub const lab_report = Rubric {
  levels,
  qualities: [
    Quality {
      id: 1,
      name: "Hypothesis",
      descriptions: [
        "Makes no prediction.",
        "Predicts a result, with no reason.",
        "Makes a testable prediction, with a reason.",
        "Derives a measurable prediction from theory.",
      ],
    },
    Quality {
      id: 2,
      name: "Method",
      descriptions: [
        "Leaves out the main steps.",
        "Lists the steps, but not the variables.",
        "Someone else could repeat it.",
        "Repeatable, and says why each control is needed.",
      ],
    },
    Quality {
      id: 3,
      name: "Analysis",
      descriptions: [
        "Gives only the raw readings.",
        "Describes a pattern in words.",
        "Shows the pattern with correct calculations and units.",
        "Also estimates the error, and accounts for odd readings.",
      ],
    },
    Quality {
      id: 4,
      name: "Conclusion",
      descriptions: [
        "Doesn't follow from the results.",
        "Restates the results.",
        "Uses the results to judge the hypothesis.",
        "Says how sure we can be, and what to test next.",
      ],
    },
  ],
}
