# Next Coding Exercise
An HTTP service that infers a learner's skills from exercise results, and recommends what to do next.
