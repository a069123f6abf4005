import json { Json }

// The things that people care about. Every choice offers some of them.
pub type Wish = food | music | mischief | applause | calm | haste
pub Wish is Json
