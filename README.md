# Eight Arms, Eight Opinions

You are the head of an octopus signalman. Say what needs doing, and your arms argue over who does it.
