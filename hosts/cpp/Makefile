# Builds the C++ programs into dist/, against the library in dist/c.
dist := ../../dist
flags := -O2 -DSTET_HIDES_NOTHING -I$(dist)/c
library := $(dist)/stacker_rt.o $(dist)/stacker_try.o $(dist)/c/libstacker.a

all: $(dist)/acquire $(dist)/tests $(dist)/cases $(dist)/faint $(dist)/listed $(dist)/specks \
  $(dist)/calibrated $(dist)/timelapse $(dist)/markers $(dist)/flashes $(dist)/changes

.SECONDARY:

$(dist)/%.o: $(dist)/c/%.c $(dist)/c/libstacker.a
	$(CC) $(flags) -c $< -o $@

$(dist)/%: %.cpp $(wildcard *.hpp) $(library)
	$(CXX) -std=c++17 -Wall -Wextra $(flags) $< $(library) -pthread -o $@
