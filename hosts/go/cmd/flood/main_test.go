package main

import (
	"strings"
	"testing"
)

func TestTheTownIsMapped(t *testing.T) {
	var out strings.Builder
	if err := run(&out); err != nil {
		t.Fatal(err)
	}
	finished := strings.Repeat(strings.Repeat("# ", 2*width-1)+"#\n", 2*height)
	if !strings.Contains(out.String(), "100% finished") || !strings.HasSuffix(out.String(), finished) {
		t.Fatalf("the map isn't finished:\n%s", &out)
	}
}
