# Parcel Splitting Desk
A full-screen terminal program that draws a land parcel from its survey description, and divides it into lots.
