# Builds the demo into dist/, against the library in dist/c. `make tests` builds the tests there too.
dist := ../../dist
flags := -O2 -DSTET_HIDES_NOTHING -I$(dist)/c -I.
library := $(dist)/stacker_rt.o $(dist)/stacker_try.o $(dist)/c/libstacker.a
headers := stacker.hpp $(wildcard demo/*.hpp tests/support/*.hpp)

vpath %.cpp demo tests

demo: $(dist)/acquire
tests: $(patsubst tests/%.cpp,$(dist)/%,$(wildcard tests/*.cpp))

.PHONY: demo tests
.SECONDARY:

$(dist)/%.o: $(dist)/c/%.c $(dist)/c/libstacker.a
	$(CC) $(flags) -c $< -o $@

$(dist)/%: %.cpp $(headers) $(library)
	$(CXX) -std=c++17 -Wall -Wextra $(flags) $< $(library) -pthread -o $@
