// Saved games in which no pin was placed, so that only a calm yard has earned anything.
const card = (whirls) => ({ whirls, marks: [], points: whirls === 0 ? 100 : 0 });

// `whirls` has the number of them in each yard that has been revealed.
export function game(number, stage, whirls, steps) {
  const round = stage === "guessing" ? whirls.length : whirls.length - 1;
  return { number, round, stage, looks_left: 2, pins: [], cards: whirls.map(card), steps };
}

export const finishedGame = game(5, "finished", [1, 2, 0, 2, 2, 3, 1, 1]);

export const finishedTrial = game(
  21, "finished", [2, 2, 3, 3, 2, 3, 2, 1, 2, 0, 2, 3, 2], [5, 4, 3, 2, 1, 1, 1, 1, 1, 1, 1, 1, 1],
);
