// A Pilot's skies 21 to 25, in which she gave the puffs 75%. It's careers.tests' shaky_career(25).
const rounds = [
  [436, [[3399, 1708], [2479, 4420], [5315, 3448], [3455, 470], [3224, 4081], [3231, 4459]]],
  [445, [[6546, 1583], [5617, 3356], [4949, 1276], [6895, 2135], [6887, 1845], [3273, 2382]]],
  [451, [[5240, 2663], [4702, 3683], [4606, 1813], [2530, 1818], [5866, 5703], [1889, 1600]]],
  [454, [[6412, 4101], [1779, 3447], [5054, 3179], [3482, 4120], [4842, 2428], [3558, 1166]]],
  [438, [[3603, 2439], [3347, 2051], [4542, 2209], [784, 2815], [3466, 3049], [3430, 1354]]],
].map(([points, flags], i) => ({
  challenge: { level: "pilot", seed: 21 + i },
  points,
  flags: flags.map(([x, y]) => ({ x, y })),
}));

export const fiveRounds = {
  "balloon.round": {
    challenge: rounds[4].challenge,
    flags: rounds[4].flags,
    earlier: rounds.slice(0, 4).map((round) => [round.challenge, round.flags]),
  },
  "balloon.logbook": {
    entries: rounds.map(({ challenge, points }) => (
      { challenge, points, finished: "2027-01-04T15:00:00.000Z", percents: [] }
    )),
  },
};
