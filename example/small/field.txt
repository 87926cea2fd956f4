W W w W    # W is a watered plot, and D is a dry one
W W W W    # w and d are unusable spots in that ground
W W W W
D D D D
D D D D
D D D .    # a dot is neither, such as a track
