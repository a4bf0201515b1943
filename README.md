# screening

Orders a large pile for review by resemblance to the items accepted so far, and uses random sampling
to judge when nearly everything relevant has been found.
