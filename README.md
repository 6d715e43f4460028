# micplot

Plans where players, microphones and screens stand in a recording room.
