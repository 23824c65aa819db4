package drift

import "testing"

func TestDaysPassInAnEmptyCity(t *testing.T) {
	library := open(t, City{}, floating)
	must(t, library.Simulate(3), library.EndDay(), library.Simulate(0))
	if day, err := library.Day(); day != 4 || err != nil {
		t.Fatalf("got day %d and %v", day, err)
	}
	if library.Simulate(-1) == nil {
		t.Fatal("simulated a negative number of days")
	}
}

func TestAClosedLibraryRefusesCalls(t *testing.T) {
	library := open(t, town(), floating)
	library.Close()
	if err := library.EndDay(); err != ErrClosed {
		t.Fatalf("got %v", err)
	}
}
