import ./rules/examples { knowing }

expect dollars(1250) == "$1,250"
expect knowledge(knowing(".+.")) == "3 of 8 beats, 1 wrong"
expect change(knowing(".+."), knowing(".+.")) == "nothing new"
expect change(knowing(".+."), knowing(".+..")) == "+1 beat"
expect change(knowing(".+."), knowing("+...+")) == "+2 beats, 1 mended, 2 wrong"
expect change(knowing(".+."), knowing("+...+"), is_brief: true) == "+2, 1 mended, 2 wrong"
expect names(Band(), [1]) == "Asha" and names(Band(), [1, 2, 3]) == "Asha, Kerwin and Marva"
expect shift(1) == "a semitone too high" and shift(-2) == "a whole tone too low"
expect points(0) == "0.0" and points(763) == "76.3"
expect set_aside(1) == "1 lesson is set aside for the gig."
expect dropped(Band(), [3, 0, 3]) == "Boysie's and Marva's lessons didn't come back."
expect set_aside(0, places: 1) == "1 place is set aside for the gig."
expect set_aside(1, places: 2) == "1 lesson and 2 places are set aside for the gig."
expect beats([0]) == "beat 1" and beats([0, 1, 5]) == "beats 1, 2 and 6"
