// What the robots have to say for themselves.

// Each robot learned its greeting a little worse. These are in the order that they were built.
pub const greetings = [
  "Good morning. How may I help you?",
  "Good morning. How may I kelp you?",
  "Good moaning. How may I help you?",
  "Good morning. How may you help me?",
  "Good warning. How may I yelp?",
  "Food morning. Who may I help?",
  "Good Norman. Why may I help you?",
  "Good awning. Cow may help you.",
  "Glued morning. Ow. May I?",
  "Goose warning. How now.",
  "Goob mornge. Help?",
  "Gourd. Gourd. Gourd.",
  "Mormp.",
  "Help.",
]
