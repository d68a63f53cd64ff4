# Stilts Under the Banners

A puzzle for the terminal: lead a troupe of stilt dancers down a street hung with low banners.
