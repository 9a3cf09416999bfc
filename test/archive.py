"""Draws and builds an archive for the scripts beside this file.

It has 300 ideas of 10 spellings each, and the five most used may have 300. Each story has 10 ideas.
"""
import random

from harness import connect, enter, in_parallel, publish, write_story

IDEAS, GENRES = 300, 30
MOST_USED, FEW, MANY = range(5), 10, 300
STORIES_PER_WRITER = 2_000

# Each says which earlier spelling a new one is merged with.
SHAPES = {"star": lambda n: 0, "chain": lambda n: n - 1}


def spelling(idea, n=0):
    return f"idea {idea} as {n}"


def draw_stories(count, most_spellings):
    """Each story has its ideas in order, and the number of the spelling that it uses for each."""
    rng = random.Random(1)
    weights = [1 / (rank + 1) for rank in range(IDEAS)]

    def draw_ideas():
        ideas = set()
        while len(ideas) < 10:
            ideas.update(rng.choices(range(IDEAS), weights))
        return sorted(ideas)

    def draw_spelling(idea):
        return rng.randrange(most_spellings if idea in MOST_USED else FEW)

    stories = [draw_ideas() for _ in range(count)]
    return [{idea: draw_spelling(idea) for idea in ideas} for ideas in stories]


def merge(admin, ideas, numbers, shape):
    """Returns each merger's id, by its idea and the number of its spelling."""
    pairs = [(idea, n) for idea in ideas for n in numbers]

    def add_merger(i):
        idea, n = pairs[i]
        return connect(admin, "synonym", spelling(idea, n), spelling(idea, SHAPES[shape](n)))

    return dict(zip(pairs, in_parallel(add_merger, len(pairs))))


def merge_few_spellings(admin):
    return merge(admin, range(IDEAS), range(1, FEW), "star")


def merge_many_spellings(admin, shape="star"):
    """Gives the most used ideas the rest of theirs."""
    return merge(admin, MOST_USED, range(FEW, MANY), shape)


def add_genres(admin):
    in_parallel(lambda it: connect(admin, "broader", spelling(it), f"genre {it % GENRES}"), IDEAS)


def write_stories(stories, sources_of=lambda i: []):
    """Gives each story one chapter, and its position as its title."""
    writers = [enter("/join", f"writer{i}") for i in range(len(stories) // STORIES_PER_WRITER + 1)]

    def add_story(i):
        writer = writers[i // STORIES_PER_WRITER]
        tags = [spelling(idea, n) for idea, n in stories[i].items()]
        publish(writer, write_story(writer, str(i), sources_of(i), tags))

    in_parallel(add_story, len(stories))
