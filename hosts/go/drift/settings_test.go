package drift

import (
	"errors"
	"fmt"
	"math"
	"reflect"
	"testing"
)

// The values that a setting may have, and how an error has to put that.
type allowed struct {
	least, most float64
	words       string
}

func allowedInTown(t *testing.T, setting string, routing Routing) allowed {
	isSurplus := routing == FloatSurplusHome || routing == FloatSurplusToEmptiest
	if setting == "FillPercent" && isSurplus {
		return allowed{1, math.Inf(1), "at least 1 with a surplus routing"}
	}
	switch setting {
	case "ShelfSpace", "VanCrates", "LoanDays", "HoldDays", "CrateSize":
		return allowed{1, math.Inf(1), "at least 1"}
	case "TripDays", "FillPercent":
		return allowed{0, math.Inf(1), "at least 0"}
	case "OtherBranchChance", "VisitChance", "ReserveChance", "CollectChance", "TripChance":
		return allowed{0, 1, "from 0 to 1"}
	case "Branch", "OtherBranch":
		return allowed{0, 2, "from 0 to 2"}
	case "ClosedDays", "NoVanDays":
		return allowed{0, 6, "from 0 to 6"}
	case "Routing":
		return allowed{0, 3, "ReturnHome, Float, FloatSurplusHome or FloatSurplusToEmptiest"}
	}
	t.Fatalf("this test doesn't know what's allowed for %s", setting)
	return allowed{}
}

// Sets a field to each value that's at or just past some limit, and then puts it back. A list gets
// each value as its first item, and as its last.
func tryValues(field reflect.Value, try func(value float64)) {
	if field.Kind() == reflect.Slice {
		defer field.Set(reflect.ValueOf(field.Interface()))
		field.Set(reflect.MakeSlice(field.Type(), 2, 2))
		tryValues(field.Index(0), try)
		tryValues(field.Index(1), try)
		return
	}

	values := []any{0, 1, 2, 3, 4, 6, 7, 255}
	if !field.CanUint() {
		values = append(values, -1, math.MinInt, math.MaxInt)
	}
	if field.CanFloat() {
		values = append(values, 0.5, 1.5, math.Copysign(0, -1), math.Nextafter(0, -1), math.Nextafter(1, 2))
		values = append(values, math.NaN(), math.Inf(1), math.Inf(-1))
	}

	defer field.Set(reflect.ValueOf(field.Interface()))
	for _, value := range values {
		field.Set(reflect.ValueOf(value).Convert(field.Type()))
		try(field.Convert(reflect.TypeFor[float64]()).Float())
	}
}

// Tries every setting of the policy and of each branch and borrower, under each routing. They're
// found by reflection, so that a new one can't be left out. Each try is given the error that the
// value should get, or nil if it's in range.
func trySettings(t *testing.T, city City, try func(tried string, city City, policy Policy, want error)) {
	policy := floating
	owners := map[string]any{"policy": &policy}
	for id := range 3 {
		owners[fmt.Sprint("branch ", id)] = &city.Branches[id]
		owners[fmt.Sprint("borrower ", id)] = &city.Borrowers[id]
	}

	for policy.Routing = range FloatSurplusToEmptiest + 1 {
		for owner, pointer := range owners {
			settings := reflect.ValueOf(pointer).Elem()
			for at := range settings.NumField() {
				setting := settings.Type().Field(at).Name
				tryValues(settings.Field(at), func(value float64) {
					tried := fmt.Sprintf("%s with a %s of %v", owner, setting, value)
					try(tried, city, policy, errorFor(owner, setting, value, allowedInTown(t, setting, policy.Routing)))
				})
			}
		}
	}
}

func errorFor(owner, setting string, value float64, limits allowed) error {
	if limits.least <= value && value <= limits.most {
		return nil
	}
	if setting == "Branch" || setting == "OtherBranch" {
		owner += " uses an unknown branch"
	}
	return fmt.Errorf("drift: %s: %s must be %s", owner, setting, limits.words)
}

func expectFromNew(t *testing.T, tried string, city City, policy Policy, want error) {
	t.Helper()
	library, err := New(city, policy, 1)
	if err == nil {
		library.Close()
	}
	if fmt.Sprint(err) != fmt.Sprint(want) {
		t.Errorf("%s: got %v, want %v", tried, err, want)
	}
}

func TestEverySettingIsRefusedByNameJustWhenItIsOutOfRange(t *testing.T) {
	trySettings(t, town(), func(tried string, city City, policy Policy, want error) {
		expectFromNew(t, tried, city, policy, want)
	})
}

// These are the mistakes that trySettings doesn't make, by the error that each should get.
var otherMistakes = map[string]func(*City){
	"drift: copy 0 has an unknown title":       func(c *City) { c.Copies[0].Title = 2 },
	"drift: copy 0 has an unknown home branch": func(c *City) { c.Copies[0].Home = -1 },
	"drift: branch 1: ClosedDays must be fewer than all seven weekdays": func(c *City) {
		c.Branches[1].ClosedDays = []int{6, 5, 4, 3, 2, 1, 0, 3}
	},
}

func TestABadCopyOrABranchThatNeverOpensIsRefused(t *testing.T) {
	for want, spoil := range otherMistakes {
		city := town(Copy{atlas, north})
		spoil(&city)
		expectFromNew(t, "the town", city, floating, errors.New(want))
	}
}

// North's van only leaves on the evening before East's closed day.
func strandingTown() City {
	city := town(Copy{atlas, north})
	city.Branches[north].NoVanDays = []int{0, 1, 2, 3, 4, 5}
	city.Branches[east].ClosedDays = []int{0}
	return city
}

func TestACityThatWouldStrandCopiesIsRefused(t *testing.T) {
	city := strandingTown()
	_, err := New(city, floating, 1)
	expect(t, fmt.Sprint(err), nil, "drift: branch 0 never has a van run to branch 2")

	city.Branches[east].ClosedDays = []int{6, 1, 1}
	open(t, city, floating)

	// A branch needs no run to itself.
	city.Branches = []Branch{{ShelfSpace: 4, VanCrates: 1, NoVanDays: []int{0, 1, 2, 3, 4, 5, 6}}}
	open(t, city, floating)
}

func TestAnyOtherMistakeIsNamedBeforeAMissingRun(t *testing.T) {
	trySettings(t, strandingTown(), func(tried string, city City, policy Policy, want error) {
		if want != nil {
			expectFromNew(t, tried, city, policy, want)
		}
	})
	for want, spoil := range otherMistakes {
		city := strandingTown()
		spoil(&city)
		expectFromNew(t, "the stranding town", city, floating, errors.New(want))
	}
}
