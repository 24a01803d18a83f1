// What the robots have to say for themselves.
import ../rules/flaws { Flaw }

// Each robot learned its greeting a little worse. These are in the order that they were built.
pub const greetings = [
  "Good morning. How may I help you?",
  "Good morning. How may I kelp you?",
  "Good moaning. How may I help you?",
  "Good morning. How may you help me?",
  "Good warning. How may I yelp?",
  "Food morning. Who may I help?",
  "Good Norman. Why may I help you?",
  "Good awning. Cow may help you.",
  "Glued morning. Ow. May I?",
  "Goose warning. How now.",
  "Goob mornge. Help?",
  "Gourd. Gourd. Gourd.",
  "Mormp.",
  "Help.",
]

pub type Symptom = spin | hop | shudder | droop | topple

// What a builder says as it makes a mistake, and what its copy says and does on waking up.
pub data Sketch { excuse: Text, first_words: Text, symptom: Symptom }

fn Sketch.new(excuse: Str, first_words: Str, symptom: Symptom) -> Sketch {
  Sketch { excuse, first_words, symptom }
}

pub fn sketch(flaw: Flaw) -> Sketch {
  match flaw {
    :wires => Sketch("Red to blue, blue to red. Fair’s fair.", "Goodbye! Nice to meet me.", :spin)
    :candle => Sketch("This is much more romantic.", "I have an idea! No, it blew out.", :droop)
    :cookie => Sketch("One chip? This has dozens.", "Do you accept cookies?", :shudder)
    :button => Sketch("Four holes. Four times the vision.", "Which of you four built me?", :topple)
    :hanger => Sketch("It worked for the television.", "I am receiving… a cardigan.", :spin)
    :spoon => Sketch("It goes round, doesn’t it?", "I feel something stirring.", :spin)
    :potato => Sketch("I saw this at a science fair.", "Fully charged! Good night.", :droop)
    :duck => Sketch("It has experience with water.", "All systems are quack.", :hop)
    :pickle => Sketch("This one will keep for years.", "Why do I taste vinegar?", :shudder)
    :egg => Sketch("Round, white, thing in the middle.", "Pressure: sunny side up.", :hop)
    :banana => Sketch("It’s already bent. Saves time.", "Watch me jump!", :topple)
    :sock => Sketch("It’s only been worn twice.", "What’s that smell? Oh. Oh no.", :shudder)
    :daisy => Sketch("Five blades, and so quiet.", "Is it warm in h… ACHOO!", :hop)
    :teapot => Sketch("Short. Stout. Ideal.", "Please don’t tip me ov…", :topple)
    :carrot => Sketch("Hand tight is fine.", "I can see in the dark! Crunch.", :droop)
  }
}
